# Reviews

The owner has since answered all that's below. Hint, renaming with little storage, the keys' places and
the drag with no button down were mended, and the rest stays as it is. README.md says what holds today.

## 2027-01-08, after renaming (c3858cd)

One bug was found. A peg is (across, down), with the knot at (0,0).

### Bug: Hint freezes the page for minutes on a motif with many blank rows

**Input.** In Dye your own, paint the whole top row and the whole bottom row indigo, choose Knotty, and
dye the thread. That's this link:

    /?pattern=knotty_iiiiiiiiiiiii-.............-.............-.............-.............-.............-.............-.............-.............-.............-.............-.............-iiiiiiiiiiiii_My%20motif

Wind (-4,0) (-4,3) (-8,6) (-8,3) (-4,6) (0,3), which lines up row 1. Press X eleven times, to go
straight down through the blank rows. Each gets its ✓, and the caption ends at "The free pegs can't make
183. Unwind, or let it blur." Press Hint.

**Right answer.** A hint within a second or so. The studio allows this motif, the page calls each of
those rows lined up, and a player who's then told to unwind will ask how far. On 125 random Knotty
motifs of 13 rows with no blank one, played straight down too, the slowest hint took a quarter of a
second.

**What it did.** The page froze, with no sign that it was working, for 140 seconds, and for 268 on a
busier machine. Then it said to unwind to (39,12). It's slow well before the last row: on the busier
machine, Hint took 3.5 seconds after four X's, 20 after five and 75 after seven. Five such motifs on
Steady took up to 3.6 seconds, and one on Gentle was quick.

### For the owner to decide

README.md names each of these gaps, so none is counted as a bug. Each was seen on the page.

- **A good name can be refused, though the ticket refuses only blank and long ones.** Rename Spark
  (`gentle_.i.-imi-.i._Spark`) to Ember. Open the old link, press X three times, weave, and start over.
  Ember can't be called Spark again until that second Spark is renamed, since it has a cloth. Nothing
  removes a cloth, or takes a pattern out of the book. Should a pattern be removable?
- **Renaming with storage almost full splits a pattern's work.** With 25 characters of room, rename a
  woven and chalked Spark "Grandmother's best shawl". The page says that changes couldn't be saved. After
  a reload the new name has the thread, and no chalk or cloth. Those are under Spark, which the book no
  longer lists.
- **A hint may unwind a game that can be won.** On `gentle_mmm-...-...-mmm_Dots`, wind (-4,3) (0,3) (9,6).
  Hint says to unwind, yet (-4,6) (0,9) (13,6) (13,12) (9,12) scores 100%.
- **Start over doesn't ask, and a look at another pattern ends Undo.** Wind Eye, start over, open
  Lozenge and come back. The thread can't be brought back.

### What else was tried

All of it was on the built site in Chromium, and showed nothing wrong.

- 1,680 random steps on 14 random motifs of up to 13 rows: winding, unwinding, chalk, Follow the chalk,
  Undo, Redo, Start over, reloads and renaming. After each, the ringed pegs, the match, the thread left
  and the chalk agreed with a model written for this review. A second tab agreed too.
- 23 odd names, each through Copy link, a reload and Save picture. They had URL signs, markup, dots,
  joined emoji, right-to-left text, control characters and more than 24 characters.
- An input method at the name's limit, keys pressed inside each dialog, and a double click on Cancel.
- A tab left on the old name, one that came Back to it from another page, wholly full storage, saved
  text cut short, and damaged links.
- Dragging a whole winding, renaming at 360 by 740, and the buttons' place there on all twelve patterns.

No real phone or other browser was tried.

## 2027-01-08, a second look (adf2889)

No new bug was found. The code hasn't changed since the review above, so its Hint bug is still open.

### For the owner to decide

None of these is counted as a bug. Each was seen on the page.

- **The keys are "round S" only on some keyboards.** With a French (AZERTY) keyboard's key events, on a
  fresh Spark, the key above S winds down and left, to (-4,3), and the key left of S says "The thread
  can't go that way." With a German one's, the key below and left of S does nothing. A Russian S works.
  Should the keys go by their place, and not by their letter?
- **A kept cloth can't be opened or saved again.** Weave a flawless Eye, start over, open Lozenge and
  come back. The book says "Woven, 100%", but Save picture can only be had by winding it all again.
- **Clear doesn't ask, and a reload ends the studio's Undo.** Paint, press Clear and reload. The
  painting can't be brought back. README.md names this gap.
- **A drag goes on if the page never hears the button go up.** On Eye, send a mouse press on the knot,
  no release, and then moves with no button down over (-4,0) and (0,3). Both are wound. The studio's grid
  paints in the same way. The events were made up, and no real mouse was seen to do this. A context menu
  might, so try Control-click on a Mac.
- **`/index.html` says "There's nothing at this address."** That matters if a host sends people there.

### What was tried

This was on the released site in Chromium, but for the first item, and showed nothing else wrong.

- The rules, built as a native program, on 8,550 random Knotty motifs of 13 rows with no blank one, and
  on the book's Steady and Knotty patterns. A player met the numbers by random routes, or went straight
  down and then took hints. The dyer never panicked, hints always ended, and none took over 40 ms.
  On the random routes, whether the free pegs can make a length agreed with listing every route.
- All twelve patterns, won by hints and then again by one drag, with the sound on and in dark mode. The
  frame's pixels had each motif's colors, apart from the soft edges. All twelve pictures were saved.
- About 13,000 random steps that mixed drags, two fingers, keys, buttons, Back and turning the screen,
  also in the middle of a drag. Nothing panicked.
- 900 random steps in the studio, by mouse and keys, against a model of the grid, Undo and the link.
  Also odd names there, and an input method that runs past the limit.
- Painting and winding on ten screens from 320 by 568 to 1920 by 1080, and double clicks and double taps
  at a person's pace. On 40 tall motifs at 360 by 740, the buttons stayed in view and no key took 0.2 s.
- Keys after the focused button is disabled or removed, in a dialog and outside one, and with Ctrl or Alt.
- Storage that the browser forbids, a restart of the browser, and a tab that's frozen or in the Back cache
  while another plays. With 300 woven patterns, the page opened in under a second.

No real phone, other browser or screen reader was tried.
