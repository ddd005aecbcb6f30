# Reviews

## 2027-01-08, at 807e2ec
Two bugs were found, both in the layout of a phone that's on its side. None was found in the rules, the save or the secrets.

### What was tried
All of it was on the built page, in Chromium.

- **Whole evenings.** 371 parties were played at random, with 382 words and 2,296 followed traces. The steps, foiled plots, traces, marks, replies and stars all agreed with a separate reading of README.md, made from what the page shows. The guests' scores weren't worked out again.
- **Doing it twice.** Double clicks on the buttons that are replaced by others, a held Enter, keys behind a dialog, and typing in a suspicion's menu.
- **Two tabs.** Following in one while the other plays, the same word in both, playing on while a question is open, and striking midnight in both.
- **Saves and links.** A save that's cut short or has an impossible word, full storage, a save that changed while the page was in the browser's history, odd party numbers, and Back from a trace's link.
- **Windows.** Some 25 sizes, from 320 to 1920px wide and from 280px high, by mouse, keys and touch.

### Bugs
Both are at party 1. Looks are given as the keys 1 to 6.

**1. In a low window under 640px wide, the watched panel can't be seen whole.**
- *Input:* in a window of 568 by 320, watch the library, turn the page, and watch the drawing room. It's the same at 592 by 336 and at 639 by 360.
- *Right:* Bertie, his name and the ringed chair are in view. README.md says that the watched panel is scrolled into view, and its tests take that to mean all of it. At 640 by 360 it is.
- *Seen:* the panel is 412px high, and only 194px of it is above the narrator. After a tap, that's the wall, the balloon and Bertie's hat. His face, his name and the chair are hidden, though the narrator says "But look! A chair". After the key 2, only the foot of the panel shows, without the balloon or the room's name. No scrolling shows it all.

**2. In a low, wide window, a panel is scrolled past its top, and a followed trace's number is off the screen.**
- *Input:* in a window of 780 by 280, play 12 and press trace 1. Or play 121, show Augusta trace 1, and turn the page.
- *Right:* the marked panel, or the room of the apology, is in full view, as the ticket and README.md say. It's 182px high, and there are 206px above the narrator.
- *Seen:* the marked panel's top is 30px above the window, so neither the trace's number nor the room's name shows, while 54px are spare below it. The room of the apology loses 62px, and so does the watched panel after the keys 1, N and 2. At 802 by 293 the marked panel loses 22px and the others 54px, and at 915 by 330 each loses 13px. At 844 by 340 the marked panel fits, and the others lose 18px.

### For the owner to decide
- **Coming back to an apology.** At 360 by 540, play 125, show Cosmo trace 1, turn the page, and open the game afresh. The gallery is behind the narrator, and the four rooms in sight do nothing. That's the confusion that the ticket describes, though README.md promises the scroll only on turning the page or coming back from a trace. Nor is there a scroll if you follow a trace, choose another page's tab, and then go back to the present.
- **A save that can't be read gives party 1 without a word,** and the next look takes its place. Its text stays in the browser's storage, but the player can't get it back. This was seen with a save that was cut short by hand, and no way of playing made one. Since only the choices are saved, a later change to the rules could do it to an evening that has a word.
- **A marked panel's names are still 7px** in a window of 500 by 800 (play 3121, and press trace 1). The panel is only enlarged under 480px.
- **A cold trace can't be pressed,** though the ticket makes no exception. That's README.md's open question.

## 2027-01-08, again, at a9c9f65
This review looked where the one above didn't. Two small bugs were found, both in how the page looks. None was found in the rules, the save or the final comic. No code has changed since the review above, so its two bugs still stand, and they matter more than these.

### What was tried
All of it was on the built page, in Chromium.

- **The guests' scores and the final comic.** A separate model of README.md's rules, given only each party's roles, nook and whims, played one random evening at each of the 500 parties, with 511 words in all. Each was opened as a save. All 72 panels agreed with the model on guests, badges, steps, trace numbers and links, cups, steam, chairs, drawers, decoys, sheepish guests and words. So did the stars, the tally, and whether a word came in time.
- **Paper.** The 160 evenings with the most crowded pages, out of 160,000, were measured for A4 on its side, where the tallest page had 10px to spare. Some twenty were printed to PDF. No page was too tall.
- **The browser's settings.** Dark mode, forced colors, fonts of 20 and 24px, blocked storage, Caps Lock, and the digits of a French keyboard.
- **Phones held upright,** from 320 to 430px wide. Names, badges and room names were measured against each other in 14 evenings. Also "How to play", the last guesses, the verdict, and double taps on a panel, "Turn the page" and "Let midnight strike".
- **Keys and links.** Typing in an open menu, the tabs' arrow keys, focus behind the narrator, an invitation over a finished comic, and reloading or starting again after following a link in the final comic.
- **Random clicks and keys,** some 6,000 of them at 24 parties. The page raised no error.

### Bugs
Looks are given as the keys 1 to 6.

**1. On a narrow phone, a gray panel's labels cover each other, and can hide the nook's heart.**
- *Input:* in a window of 320 by 568, open party 12 and play 51, which finds the love note. Or open party 325 and play 6.
- *Right:* the drawing room has its name and the heart, which README.md says shows from the page on which the nook is found, and keeps its color in a gray panel. At party 325, the six names in the library can be read.
- *Seen:* "Drawing Room" wraps out of its box and onto the picture, as it does in any gray panel at that width. "Meanwhile…" then covers the end of the name and all but a sliver of the heart. At party 325, Cosmo's name covers the end of Augusta's, and once suspicions are noted, the badges cover the ends of Bertie's and Dolly's too. It's milder at 360px, where the heart drops out of the box but shows, and Augusta loses part of a letter.

**2. When the evening can't be saved, the warning's button is blank.**
- *Input:* fill the site's storage, or block it, and then at party 1 watch the library and turn the page.
- *Right:* the button beside "Your changes couldn't be saved on this device." reads "Dismiss".
- *Seen:* it's an empty box, in light mode and dark, since its letters are #fcfaf6 on #fffaf0. Pressing it works, but nothing says so, and the warning stays until then. At 360 by 560 it covers most of "Turn the page".

### For the owner to decide
- **A schemer who "lies low" can still take a step.** "How to play" and the narrator say that one who has taken a step lies low for a turn, which a player could take to mean that the plot can't advance then. It only changes where they aim to go, as README.md's tables say. At party 1, watch the terrace every time, and Bertie woos Farida at both 9:20 and 9:40. In the model, some schemer took steps on two turns running in 90% of 3,000 random evenings.
- **With forced colors, the notebook's counts of traced steps all look like zero.** Play 1234561 at party 1: six traces are listed, and every pip is empty. The tabs' little maps vanish too, except on the chosen tab.
- **With a 24px font at 360px wide,** "Turn the page" runs off the right edge when "Have a word" is beside it (party 1, play 12), and the tabs' times run together.
