# Wherever You Aren’t Looking

This is a game in which you chaperone a house party in a living comic. Six rooms are six panels, and on each of twelve turns you watch one. The guests there freeze into small talk, while in the other five they court, snoop and swap the heirlooms for groceries. You're told who has a fortune, and have to work out the rest from where people go and what they leave behind. At midnight the comic is reprinted with every panel revealed.

It's a web page of HTML and SVG, written in Stet. Stet's pages are experimental, and this one has only been tried in Chromium.

## Starting and playing
Run this command, which needs Node 22.15 or later, and open http://127.0.0.1:8080.

    stet run --watch

Click a panel to watch it, and then turn the page. The keys 1 to 6 and N do the same, except for an N in a word that you're typing in a menu. Each turn is one page of the comic.

Your first visit opens party 1, where Farida has the fortune. Try catching the guest who's after it.

1. Press 1 to watch the library. Four guests behave perfectly, and you find no traces.
2. Press N to turn the page, and 2 to watch the drawing room. The narrator says, "Bertie is the picture of innocence. But look! A chair, dragged out for a private word."
3. Read trace 1 in your notebook. It says, "Left in the drawing room at 8:00. Present: Bertie and Farida."
4. Press "Have a word", choose Bertie and trace 1, and press "Show the trace". He says, "Oh, very well, I moved the chair. It was love at first sight of the bank book."

That has stopped one plot of four, and you have ten looks left for the others.

## The rules
Each group of rules ends by saying which of them are proved. The proofs cover every party and every choice of looks and words, but they stop at the data that the page is drawn from. **So what's on the screen is always only tested, and so is whether a click or a key makes the right move.** That includes the colors, the links, the narrator, the captions and the ending. It isn't proved that the page never panics.

### Plots
**No secret step happens in the watched room.** In any other room, a plot takes one step on each turn when it has what it needs, until it has all its steps or is found out. Everyone who takes part in a step is in its room. Each plot that ends your way earns a star.

| Plot | It takes a step if | It leaves | You want |
|-|-|-|-|
| The good match | the two sweethearts are alone together | teacups | all 6 steps |
| The bad match | the fortune hunter is with the heir | a moved chair | fewer than 5 |
| The snoop | they're alone in a room that's not yet searched | an open drawer | fewer than 4 |
| The magpie | they have company in a room that still has its treasure | a decoy | fewer than 4 |

The magpie's swap of treasures for junk is what SPEC.md means by "swap belongings".

A look only delays a plot. A schemer who's interrupted tries again on the next turn. One who has taken a step lies low for a turn, but still takes another if the chance comes. "How to play" says so, and so does the narrator on page 3.

*It's proved* when and where each plot takes a step, and whether it went your way. Counting the stars is only tested.

### Where guests go
**Guests choose where to go from their aims and the rooms you have lately favored.** Before each look, every guest scores the six rooms and goes to the best. A tie goes to the first in reading order. The heir chooses first, and nobody knows where you're about to look. A score is the sum of an aim, the room's eyes and a whim.

**An aim is worth 6.** Everyone who has just taken part in a step lies low for the next turn. They lie low for the rest of the evening once their plot has all its steps, or they're found out.

| Guest | Aims for | Or, when lying low |
|-|-|-|
| A sweetheart | the sweethearts' nook | nowhere |
| The fortune hunter | the room that the heir has just chosen | nowhere |
| The heir | nowhere | nowhere |
| The snoop | any room that's not yet searched | the nook |
| The magpie | any room that still has its treasure | the nook |

**Eyes count your looks,** as on the panels. A room has 3 if you last watched it one turn ago, 2 if two turns ago, and 1 if three. Looks at the same room don't add up. Each eye is worth −4, except to a sweetheart, for whom it's worth +2 at the nook and nothing elsewhere.

**A whim is worth 0 to 5.** There's one for each guest, room and turn.

So an aim beats any whim, and three eyes beat the two together. Only a sweetheart enters the room that you've just watched, and both do if it's their nook. To shelter the good match, watch the nook and then look away. The fortune hunter always begins beside the heir, which is meant to give a newcomer one easy deduction.

For example, watch the first three rooms of party 1 in order. Cosmo, the snoop, searches the gallery during your third look. At 9:00 he's lying low, and goes to the nook, which is the library.

| | Library | Drawing Room | Music Room | Conservatory | Gallery | Terrace |
|-|-|-|-|-|-|-|
| Aim | 6 | | | | | |
| Eyes | −4 | −8 | −12 | | | |
| Whim | 1 | 0 | 3 | 2 | 0 | 0 |
| Score | **3** | −8 | −9 | 2 | 0 | 0 |

*It's proved* that each guest goes where these scores say, whatever the whims are, and who enters the room that you've just watched.

### Traces
**Every trace you find corresponds to one recorded event in the final comic.** Each comes from an earlier step in the room where it's found, and no step leaves two. Watching a room finds all that are there.

A trace that's found within two turns is dated, and tells you when it was left and who was there. Any other is cold, and tells you neither. The first trace of the sweethearts or the snoop also names the nook.

*All of this is proved,* except for which entry in the notebook has the note that names the nook.

### What you see before midnight
- **The page gives away no step, role or nook that you haven't found.** A panel depends only on your looks, the guests' comings and goings, and your notebook. You may know who the heir is.
- A panel has a decoy, an open drawer or the nook's heart from the page on which that's found. It has cups or a moved chair only where they're found.
- If anyone is in the watched panel, someone there speaks, from their own small talk, and everyone there looks innocent. Nobody speaks in any other panel, and no pose or line depends on a role.
- After a look, the five unwatched panels fade to gray. Badges, the nook's heart and a followed trace's mark keep their color.
- A watched page can always be turned. The tabs turn back to earlier pages, whose panels no later look or word changes. The notebook and the badges are always up to date, even beside an earlier page.
- You can note a suspicion of each guest, which they wear as a badge. What you've noted changes only when you note something else about them, before midnight. Neither that nor turning a page changes any look or word.

*It's proved* what each panel holds, which five count as hidden, that earlier pages stay as they were, and what turning a page or noting a suspicion does. It's only tested that the small talk has none of the private lines, and that nothing else on the screen gives a secret away, since the code that draws it can read the whole evening. The secrets aren't kept from someone who reads the page's memory.

### Following a trace
Before midnight, you can press a dated trace in the notebook, by mouse or keyboard, to reread the page on which it was left. A cold trace can't be pressed, since turning back to its page would date it. While you're choosing a word, pressing a trace only chooses it.

- Following a trace spends nothing, and changes no look, word or suspicion. No key makes a move while you're rereading.
- The panel where it was left is marked with the trace's number and a dashed blue outline, and stays gray. It's never a watched panel or on the latest page, and it tells you nothing that isn't in your notebook. The narrator says where and when the trace was left, in place of that page's report.
- Only the trace that you last pressed is marked. The mark goes when you change to another page or go back to the present, or when another tab changes the save. It isn't saved.

*It's proved* which traces give a mark, that it has the right room and page, and that it tells you nothing new. The compiler checks that following can't reach the save, which holds your looks, words and suspicions. The keys, and when the mark goes, are only tested.

### Having a word
After a look, and before turning the page, you may take one guest in the watched room aside, and show them one trace from your notebook. You have two words an evening, one a page at most, on pages 1 to 11, and none while rereading. The narrator points out your first chance of each evening.

- The guest may be anyone there but the heir or someone who's already found out. The trace may be any chair, drawer or decoy, dated or cold, unless its plot is already found out. Teacups are no offense.
- You may back out for free, but a word once had is final. If another tab changes the save while you're choosing, even by noting a suspicion, no word is had.
- **If that guest left that trace, they own up, and are found out.** A chair is the fortune hunter's doing. Their plot never takes another step, though they still count as company. Their earlier steps stand, and those traces can still be found. A plot that already had all its steps is still lost, which you aren't told until midnight. Their true badge replaces your suspicion, can't be changed, and counts as seen through.
- **Otherwise they're offended.** The word is spent, and you stay to write an apology, so your next look has to be at the same room. In all else it's an ordinary look, and the narrator still gives that page's lesson. The guest behaves as before, and your suspicion of them stays.
- The reply is shown below the panels, and again when you reread that page.
- Whether a word is allowed depends only on what you already know, and its answer tells you only whether that guest left that trace. It changes no move, step or trace up to the end of its own page.

*It's proved* which words are offered and had, who owns up, that their plot stops and no suspicion replaces their badge, and where you may look after an offense. So is the last rule in the list, and that a word is refused if the save differs from the one that the page remembers. It's only tested that the page remembers the save from when you began choosing, that no word is offered before a look or while rereading, that each role has the right badge, and that a confession counts as seen through.

### At midnight
The verdict gives your stars, and marks your suspicions, which earn none. A plot that was found out has its own ending, which says whether your word came in time. Then comes the final comic.

- A panel has the guests you saw there, in their true roles. It lists just the steps of its own turn and room, once each, and a trace's number is on its own step and no other.
- It has a decoy or an open drawer from the page on which that was left.
- Teacups and a moved chair lie in their room from the page where they're left through the page where they're found, or else to the end. Each meeting adds a pair of cups, and the top pair steams on its own page and the next two.
- From the page after a guest owns up, they count as found out, and no caption credits a look with stopping them.
- In a revealed panel, such a guest looks sheepish, and has the panel's line unless someone is taking a step there. In a watched panel they're as innocent as anyone.
- Each word is printed under its watched panel, with a link to the step that left the trace. If the guest was offended, it names the real culprit.

*The first four rules in the list are proved,* and so is that watched guests look innocent. The rest are only tested.

### Parties and saves
- There are 500 parties, and `/?party=73` opens one. Its number gives its roles, nook and whims, so the same choices always give the same evening. An evening with no words goes as it did before the game had them.
- One evening is saved in the browser, with its words, and all the browser's tabs share it. A save from before there were words opens with both still to be had.
- Once you've made a look or noted a suspicion, you're asked before another party or another try replaces the evening or its final comic. If another tab plays on while the question is open, you're asked again.
- The exception is a save that makes no sense, or has a word or a look that the rules don't allow. That gives party 1 with no warning, and the next look takes its place.
- If the evening can't be saved, a warning says so along the window's foot, below the narrator, until it's dismissed or a save works.

*It's proved* that a save's JSON reads back the same, and replays your party with just your looks, in order, and each word that you had. Every save that the game makes passes the check for forbidden words and looks, and so does any save with no words. On Stet's experimental model of a page, it's also proved that no button, key or link starts a new evening over one that has begun, unless a question has got a yes.

The rest is only tested. That includes what each number gives, getting your evening back after a reload, what counts as begun, what the question says, and that nothing else overwrites the save.

### Windows
The game is meant for any window of at least 320 by 480, or at least 560 by 280, with the browser's usual font. These rules hold in those windows.

- The game scrolls to the watched panel, a marked one and a guest's reply. It scrolls to the room of an apology when you turn the page, or come back from following a trace. **Each is then wholly in view above the narrator.** The final comic has no narrator, and its links go to a step's caption.
- Panels are drawn smaller if the window is too low for them, and so is the narrator in one that's under 480px high.
- **No label or badge covers a room's name, a guest's name or the nook's heart,** in play or in the final comic. So a window under 480px wide has two small panels to a row, and not three. A marked panel there is drawn at full width, below the watched one.

*These are only tested.*

## Limits
- Smaller windows and larger fonts may not fit. With a 24px font at 360px wide, "Turn the page" can run off the edge, and the tabs' times run together. At 320px wide, the times from 10:00 run together even with the usual font.
- The room of an apology isn't scrolled to when you open the game afresh, or come back to the present from another page's tab. Nor is any panel when the window changes size.
- Dismissing the warning about saving doesn't scroll to a panel again.
- In a window from 480 to 639px wide, a marked panel isn't enlarged, and its names can be as small as 7px.
- Only your choices are saved, so a change to the rules changes saved evenings too. It could make one that has a word unreadable.
- With forced colors, the notebook's pips all look empty, and only the chosen tab has its little map.

## Working on it
    stet test              # runs the tests in site/src
    stet test --scripts    # also runs site/test, which needs Python 3.10 or later
    stet prove             # proves the claims
    stet release           # writes site/dist, to be served at the top of a site

| In site/ | What's there |
|-|-|
| src/rules/ | These are the rules, with no vars or views. Begin at evening.stet, which is the record of an evening. word_rules.stet adds the quiet word, replay.stet plays a save again, and secrecy.stet has only proofs. |
| src/script/ | This is what the guests and the narrator say. |
| src/art/ | These are the SVG drawings. |
| src/views/ | These are the panels, the narrator, the notebook, the quiet word and the ending. |
| src/game.stet | This is the page's state, and the moves that change it. |
| layout.css | This shares out the window, and gives a panel its size. |

The code mostly uses the game's words, but a `Turn` counts from 0, and the looks so far are `watches`. A `Trace` is what the player knows of one, and a `Discovery` is the secret record of which `Step` left it. A saved `Word` has a trace's number under the name `trace`.

The page uses Stet's look, icons, dialog, tabs, toasts, tooltips and shortcuts. It leaves out extra/data_table, since it has no table, and the shortcuts' `Listener`, which ignores plain keys while a `<select>` has the focus. It draws the warning about saving itself, since Stet's `Notices` comes after the scroll that has to leave room for it.

### The tests
A test goes in the .tests file beside the code that it's about. So the keyboard's are in keys.tests, and those of what's in view are in scrolling.tests. Page tests play by the steps in player.tests, and most use party 1, which rules/tour.tests sets out.

- **Whole evenings,** both chosen and random, are played by clicks and compared with the plain model in onlooker.tests. before_midnight.tests reads back every page, following.tests follows every dated trace, and after_midnight.tests reads the ending. It also checks that the verdict and each page of a few evenings fit letter and A4 paper, either way up.
- **Bots** in rules/verdict.tests show that someone who knows the secrets can win four stars at every party, and that watching at random or just following the heir seldom does. None of them has a word.
- **The keyboard** has to reach every control and tooltip outside the dialogs, type every suspicion, have a word, and follow a trace.
- **The scripts in site/test** drive Chromium for what a page test can't do, and each begins by saying what it checks.
  - They seek spoilers, by comparing the markup wherever the player knows the same. That leaves out pages that are being reread, and the words of small talk.
  - They try the scrolling, the labels and the gray. The narrator's words have to show in full, and a panel's lettering has to be at least 7px. Balloons have to fit, and they and the traces' numbers and rings have to leave the names clear. Buttons have to be legible in light mode and dark.
  - Guests have to sway until they're watched, and then freeze. With reduced motion, nothing may be animated or come late. How the other animations look is neither proved nor tested.
