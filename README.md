# Wherever You Aren’t Looking

Chaperone a house party in a living comic. Six rooms are six panels, and on each of twelve turns you watch one. The guests there freeze into small talk. In the five gray panels they court, snoop and swap the heirlooms for groceries. At midnight the comic is reprinted with every panel revealed.

    stet run --watch    # serves it at http://127.0.0.1:8080, and needs Node 22.15 or later
    stet test           # with --scripts, also runs site/test, which needs Python 3.10 or later
    stet prove
    stet release        # writes site/dist, to be served at the top of a site

It's HTML and SVG, written in Stet. Stet's pages are experimental, and this one has only been tried in Chromium.

## Playing
Click a panel to watch it, and then turn the page. The keys 1 to 6 and N do the same, except for an N in a word that you're typing in a menu. The watched panel is scrolled into view. You're told who has a fortune, and have to work out the rest from where people go and what they leave behind. Each plot that ends your way earns a star.

| Plot | Takes a step when unwatched, if | Leaves | You want |
|-|-|-|-|
| The good match | the two sweethearts are alone together | teacups | all 6 steps |
| The bad match | the fortune hunter is with the heir | a moved chair | fewer than 5 |
| The snoop | alone in a room that's not yet searched | an open drawer | fewer than 4 |
| The magpie | in company, in a room that still has its treasure | a decoy | fewer than 4 |

- A trace that's found within two turns tells you when it was left and who was there. The first trace of the sweethearts or the snoop also names the sweethearts' nook.
- The magpie's swap of treasures for junk is what the spec means by "swap belongings".
- The fortune hunter always begins beside the heir, which is meant to give a newcomer one easy deduction.
- A look only delays a plot. A schemer who's interrupted tries again on the next turn. One who has taken a step lies low for a turn, but still takes another if the chance comes. "How to play" says so, and so does the narrator on page 3.
- To shelter the good match, watch the nook and then look away.
- The tabs turn back to earlier pages. Your suspicions are marked at the end, and earn no stars.
- In the final comic, teacups and a moved chair lie in their room from the page where they're left through the page where they're found, or else to the end. Each meeting adds a pair of cups, and the top pair steams on its own page and the next two.
- There are 500 parties, and `/?party=73` opens one. The same choices always give the same evening. One evening is saved in the browser, and all its tabs share it. Once you've made a look or noted a suspicion, you're asked before another party or another try replaces it, and that goes for its final comic too. If another tab plays on while the question is open, you're asked again.

## Windows
The game is meant for any window of at least 320 by 480, or at least 560 by 280, with the browser's usual font. These rules hold in those windows. They're tested, and not proved.

- **A panel that the game scrolls to is wholly in view above the narrator.** That's the watched panel, a marked one, the room of an apology, and a guest's reply. The final comic has no narrator, and its links go to a step's caption. Panels are drawn smaller if the window is too low for them, and so is the narrator in one that's under 480px high.
- **No label or badge covers a room's name, a guest's name or the nook's heart,** in play or in the final comic. So a window under 480px wide has two small panels to a row, and not three.
- **If the evening can't be saved, a warning says so** along the window's foot, below the narrator, until it's dismissed or a save works.

## Limits
- Smaller windows and larger fonts may not fit. With a 24px font at 360px wide, "Turn the page" can run off the edge, and the tabs' times run together. At 320px wide, the times from 10:00 run together even with the usual font.
- The room of an apology isn't scrolled to when you open the game afresh, or come back to the present from another page's tab. Nor is any panel when the window changes size, or when you dismiss the warning about saving.
- In a window from 480 to 639px wide, a marked panel isn't enlarged, and its names can be as small as 7px.
- A save that can't be read gives party 1 without a word, and the next look takes its place. A change to the rules could do that to an evening that has a word.
- With forced colors, the notebook's pips all look empty, and only the chosen tab has its little map.

## Following a trace
Before midnight, press a dated trace in the notebook, by mouse or keyboard, to reread the page on which it was left. That spends nothing, and changes no look, word or suspicion.

- The panel where it was left gets the trace's number and a dashed blue outline, and is scrolled into full view. It stays gray, and in a window under 480px it's drawn at full width, below the watched panel. The narrator says where and when the trace was left, in place of that page's report.
- Only the trace that you last pressed is marked. The mark goes when you change to another page or go back to the present, or another tab changes the save. It isn't saved.
- A cold trace can't be pressed, since turning back to its page would date it. While you're choosing a word, pressing a trace only chooses it.

## Having a word
After a look, and before turning the page, you may take one guest in the watched room aside, and show them one trace from your notebook. You have two words an evening, one a page at most, on pages 1 to 11, and none while rereading.

- The guest may be anyone there but the heir or someone who's already found out. The trace may be any chair, drawer or decoy, fresh or cold, unless its plot is already found out. Teacups are no offense.
- You may back out for free, but a word once had is final. If another tab changes the save while you're choosing, even by noting a suspicion, no word is had.
- **If that guest left that trace, they own up, and are found out.** A chair is the fortune hunter's doing. From the next turn their plot takes no steps, and they lie low, though they still count as company. Their earlier steps stand, and those traces can still be found. A plot that already had all its steps is still lost, which you aren't told until midnight. Their true badge replaces your suspicion, can't be changed, and counts as seen through.
- **Otherwise they're offended.** The word is spent, and you stay to write an apology, so your next look has to be at the same room, which is scrolled into full view when you turn the page, or come back from following a trace. In all else it's an ordinary look. The guest behaves as before, and your suspicion of them stays.
- The reply is shown below the panels, and again when you reread that page. The narrator points out your first chance of each evening, and still gives a page's lesson when you owe an apology.
- At midnight, a plot that was found out has its own ending, which says whether your word came in time. The final comic prints each word under its watched panel, with a link to the step that left the trace, and names the real culprit if the guest was offended.
- In the revealed panels of later pages, a guest who's found out looks sheepish, and has the panel's line unless someone is taking a step there. In a watched panel they're as innocent as anyone. No later caption credits a look with stopping them.
- Words are saved with the evening. A save from before there were words opens with both still to be had.

## Where guests go
Before each look, every guest scores the six rooms and goes to the best. A tie goes to the first in reading order. The heir chooses first, and nobody knows where you're about to look. A score is the sum of three things.

**An aim is worth 6.** Everyone who has just taken part in a step lies low for the next turn, and for the rest of the evening once their plot has all its steps or they're found out.

| Guest | Aims for | Or, when lying low |
|-|-|-|
| A sweetheart | the nook | nowhere |
| The fortune hunter | the room that the heir has just chosen | nowhere |
| The heir | nowhere | nowhere |
| The snoop | any room that's not yet searched | the nook |
| The magpie | any room that still has its treasure | the nook |

**Your looks are counted in eyes,** as on the panels. A room has 3 if you last watched it one turn ago, 2 if two turns ago, and 1 if three. Looks at the same room don't add up. Each eye is worth −4, except to a sweetheart, for whom it's worth +2 at the nook and nothing elsewhere.

**A whim is worth 0 to 5.** There's one for each guest, room and turn, and they follow from the party's number.

So an aim beats any whim, and three eyes beat the two together. For example, at party 1, watch the first three rooms in order. Cosmo, the snoop, searches the gallery during your third look. At 9:00 he's lying low, and goes to the nook, which is the library:

| | Library | Drawing Room | Music Room | Conservatory | Gallery | Terrace |
|-|-|-|-|-|-|-|
| Aim | 6 | | | | | |
| Eyes | −4 | −8 | −12 | | | |
| Whim | 1 | 0 | 3 | 2 | 0 | 0 |
| Score | **3** | −8 | −9 | 2 | 0 | 0 |

## The rules, and what's proved
The proofs cover every party and every choice of looks and words. They stop at the data that the page is drawn from. So for every rule below, what's on the screen is only tested, and so is whether a click or a key makes the right move. That includes the colors, the links, the narrator, the captions and the ending.

**No secret step happens in the watched room.**
- Proved: no step is in the room that was watched on its turn, and everyone who takes part in a step is in its room. In any other room, a plot takes one step just when the table of plots says so, until it has them all or is found out.

**Guests choose where to go from their aims and the rooms you have lately favored.**
- Proved: each goes to the room that the scores above pick, whatever the whims are. Only a sweetheart enters the room that you've just watched, and both do if it's their nook.
- Only tested: which whims, roles and nook a party's number gives.

**Every trace you find corresponds to one recorded event in the final comic.**
- Proved of traces: each comes from an earlier step in the room where it's found, and no step leaves two. Watching a room finds all that are there. A trace tells its time and who was there just if it's found within two turns.
- Proved of the final comic: a panel lists just the steps of its own turn and room, once each, and a trace's number is on its own step and no other. A panel has the guests you saw there, in their true roles. It has a decoy or an open drawer from the page on which that was left.

**A panel is marked as where a trace was left only if it was left in that room, on that page.**
- Proved: following a trace gives a mark just if the trace was found within two turns. The mark has the room and page of the step that left it, and that's the page you're turned back to. It's never on a watched panel or the latest page, and tells nothing that isn't in your notebook.
- Only tested: that the mark goes when it should.

**Following a trace spends nothing, and changes no look, word or suspicion.**
- Checked by the compiler: the code that follows a trace can't reach the save, which holds all of those.
- Only tested: that no key makes a move while you're rereading.

**A panel of the final comic shows just the cups and the moved chair that were lying in that room on that page.**
- Proved: it has a pair of cups for each meeting there, and the chair out for any wooing there, from that step's page through the next look at the room. The tea steams just if one of those pairs was left on that page or the two before.

**A guest owns up just when they left the trace that you show, and their plot never takes another step.**
- Proved: both parts of that rule. You're offered just the guests and traces that "Having a word" allows, and a word is had just when it's allowed. After an offense, your next look can be at that room and no other.
- Proved of a guest who has owned up: no suspicion that you note replaces their badge. From the next page on, the final comic has them as found out, and credits no look with stopping them.
- Only tested: that no word is offered before a look or while rereading, that each role has the right badge, and that a guest who has owned up counts as seen through.

**No word is had if another tab plays on while you're choosing.**
- Proved: a word is refused if the save differs from the one that the page remembers.
- Only tested: that the page remembers the save from when you began choosing.

**Before midnight, a word tells you whether that guest left that trace, and nothing more.**
- Proved: whether a word is allowed depends only on what you already know. Its answer depends on just one thing more, which is whether that guest left that trace.

**A word changes no earlier page's events, and an evening with no words goes as it always has.**
- Proved: a word changes no move, step or trace up to the end of its own page.
- Only tested: that evenings with no words are as they were, by a checksum of one evening at each party.

**Nothing that you've played or noted is replaced until you've been asked and have agreed.**
- Proved, on Stet's experimental model of a page: no button, key or link starts a new evening over one that has begun, unless it has asked a question and got a yes.
- Only tested: what counts as begun, what the question says, asking again after another tab has played, and that nothing else overwrites the save.
- The exception is a save that makes no sense, or has a word or a look that the rules don't allow. That gives a fresh party, with no warning.

**Before midnight, the page gives away no step, role or nook that you haven't found.** You may know who the heir is, where everyone goes, and what's in your notebook.
- Proved: a panel depends only on your looks, the guests' comings and goings, and your notebook. It has a decoy, an open drawer or the nook's heart from the page on which that's found, and no sooner. It has cups or a moved chair only where they're found.
- Only tested: that nothing else on the screen gives a secret away, since the code that draws it can read the whole evening. The secrets aren't kept from someone who reads the page's memory.

**Watched guests make only small talk.**
- Proved: if anyone is in the watched panel, someone there speaks. Each line is from the speaker's own small talk, and everyone there looks innocent. Until the final comic, nobody speaks in any other panel, and no pose or line depends on a role.
- Only tested: that the small talk includes none of the private lines.

**The five unwatched panels fade to gray.** Badges, the nook's heart and a followed trace's mark keep their color.
- Proved: after a look, just those five count as hidden.

**A save replays your own evening.**
- Proved: a save's JSON reads back the same, and replays your party with just your looks, in order, and each word that you had. Every save that the game makes passes the check for forbidden words and looks, and so does any save with no words.
- Only tested: that the browser keeps the save, and that the page opens one that passes the check. So getting your evening back after a reload is only tested.

**A later look or word leaves the earlier pages as they were.** The notebook and the badges are always up to date, even beside an earlier page.
- Proved: once a page has been played, no later look or word changes any of its panels before the final comic. Turning a page or noting a suspicion changes no look or word, and a watched page can always be turned. What you've noted about a guest changes only when you note something else about them, before midnight.

It isn't proved that the page never panics.

### How the page is tested
- **Eighteen whole evenings** are played by clicks, and compared with a plain model. Six have words. Eight are chosen, and the rest are random, from fixed seeds. Every panel and the notebook are read before each look, after it, after any word, and again after a reload. Then the verdict and all 72 reprinted panels are read, and every trace's and word's link is followed.
- **Following** is tried with every dated trace of those evenings. The right panel has to be marked, and the rest of the page's panels have to read as they do by its tab. At five sizes of window, the marked panel has to be in full view, with its number clear of every name.
- **Spoilers** are sought at 71 parties with no words, and 56 with words had at random. Wherever the player knows the same about a part of the page, its markup has to be the same. That leaves out pages that are being reread, and the words of small talk.
- **The gray** is read from screenshots of each page of two evenings, one of them at a phone's width.
- **Balloons** are measured at three widths, with each line of 29 final comics in each place where a line of its kind is said. They have to fit, and to be clear of names and trace numbers, in play and in the final comic.
- **Trace numbers** have to be clear of names, badges and each other, and no ring may cover a name. That's tried with each name in each place and each count of numbers, in play and in the final comic, at 360, 660 and 1280px.
- **Labels** of every kind have to be clear of every name and heart, and a room's name and heart have to be in their box. That's tried with a crowd of each size in each room, all with badges, before a look, after it, beside a mark and in the final comic, in 15 windows.
- **Motion** is tried on each page of one evening, and with six guests in a room. Guests have to sway until they're watched, and then freeze. With reduced motion, nothing may be animated or come late, from the first page to the final comic.
- **The watched panel** has to be in full view after every look of an evening, at five sizes of window. So does the room of an apology once the page is turned, in two evenings. One more evening, with every kind of scroll and the narrator's longest speeches, is played in 52 windows: the smallest, each side of each change of layout, and some at random. In 16 of them the storage fills, and the warning has to leave the panel and the narrator clear. The narrator's words have to show in full, and the panel's lettering has to be at least 7px.
- **The keyboard** has to reach every control and tooltip outside the dialogs, type every suspicion, have a word, and follow a trace.
- **Buttons** have to have letters that stand out, from the first page to the final comic, in light mode and dark.
- **Paper** is tried with one long evening, and three with words. The verdict and each page have to fit letter and A4, either way up.
- **Examples** cover the narrator's words, the words of the secret steps, the marking of guesses, the keys, two tabs, old saves, invitations and fitting a phone. Whether each plot went your way is proved, and counting the stars is tested.
- **Bots** show that all 500 parties can be won with four stars by someone who knows the secrets, and that watching at random or just following the heir seldom does that. None of them has a word.

How the other animations look is neither proved nor tested.

## The code
| In site/src | |
|-|-|
| rules/ | The game, with no vars or views. Begin at evening.stet. secrecy.stet has only proofs. tour.tests sets out the evening that the examples use. |
| script/ | What the guests and the narrator say |
| art/ | The SVG drawings |
| views/ | The panels, the notebook, the quiet word and the ending |
| game.stet | The state. Only the player's choices are saved, so a change to the rules changes saved evenings too. |
| windows.tests | Examples of play in the smallest windows |
| onlooker.tests | The eighteen evenings and the model, for before_midnight.tests, after_midnight.tests and following.tests |
| ../test/ | The tests of spoilers, the gray, the balloons, the trace numbers, labels, buttons, scrolling and motion. They drive Chromium from Python, since a page test can't read pixels or animations, or read and change whole markup. |

The page uses Stet's look, icons, dialog, tabs, toasts, tooltips and shortcuts. It leaves out extra/data_table, since it has no table, and the shortcuts' `Listener`, which ignores plain keys while a `<select>` has the focus. It draws the warning about saving itself, since Stet's `Notices` comes after the scroll that has to leave room for it.
