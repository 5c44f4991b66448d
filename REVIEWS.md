# Reviews

## 2027-01-08, after renaming (c3858cd)

One bug was found. A peg is (across, down), with the knot at (0,0).

### Bug: Hint freezes the page for minutes on a motif with many blank rows

**Input.** In Dye your own, paint the whole top row and the whole bottom row indigo, choose Knotty, and
dye the thread. That's this link:

    /?pattern=knotty_iiiiiiiiiiiii-.............-.............-.............-.............-.............-.............-.............-.............-.............-.............-.............-iiiiiiiiiiiii_My%20motif

Wind (-4,0) (-4,3) (-8,6) (-8,3) (-4,6) (0,3), which lines up row 1. Press X eleven times, to go
straight down through the blank rows. Each gets its ✓, and the caption ends at "The free pegs can't make
183. Unwind, or let it blur." Press Hint.

**Right answer.** A hint within a second or so. The studio allows this motif, the page calls each of
those rows lined up, and a player who's then told to unwind will ask how far. On 125 random Knotty
motifs of 13 rows with no blank one, played straight down too, the slowest hint took a quarter of a
second.

**What it did.** The page froze, with no sign that it was working, for 140 seconds, and for 268 on a
busier machine. Then it said to unwind to (39,12). It's slow well before the last row: on the busier
machine, Hint took 3.5 seconds after four X's, 20 after five and 75 after seven. Five such motifs on
Steady took up to 3.6 seconds, and one on Gentle was quick.

### For the owner to decide

README.md names each of these gaps, so none is counted as a bug. Each was seen on the page.

- **A good name can be refused, though the ticket refuses only blank and long ones.** Rename Spark
  (`gentle_.i.-imi-.i._Spark`) to Ember. Open the old link, press X three times, weave, and start over.
  Ember can't be called Spark again until that second Spark is renamed, since it has a cloth. Nothing
  removes a cloth, or takes a pattern out of the book. Should a pattern be removable?
- **Renaming with storage almost full splits a pattern's work.** With 25 characters of room, rename a
  woven and chalked Spark "Grandmother's best shawl". The page says that changes couldn't be saved. After
  a reload the new name has the thread, and no chalk or cloth. Those are under Spark, which the book no
  longer lists.
- **A hint may unwind a game that can be won.** On `gentle_mmm-...-...-mmm_Dots`, wind (-4,3) (0,3) (9,6).
  Hint says to unwind, yet (-4,6) (0,9) (13,6) (13,12) (9,12) scores 100%.
- **Start over doesn't ask, and a look at another pattern ends Undo.** Wind Eye, start over, open
  Lozenge and come back. The thread can't be brought back.

### What else was tried

All of it was on the built site in Chromium, and showed nothing wrong.

- 1,680 random steps on 14 random motifs of up to 13 rows: winding, unwinding, chalk, Follow the chalk,
  Undo, Redo, Start over, reloads and renaming. After each, the ringed pegs, the match, the thread left
  and the chalk agreed with a model written for this review. A second tab agreed too.
- 23 odd names, each through Copy link, a reload and Save picture. They had URL signs, markup, dots,
  joined emoji, right-to-left text, control characters and more than 24 characters.
- An input method at the name's limit, keys pressed inside each dialog, and a double click on Cancel.
- A tab left on the old name, one that came Back to it from another page, wholly full storage, saved
  text cut short, and damaged links.
- Dragging a whole winding, renaming at 360 by 740, and the buttons' place there on all twelve patterns.

No real phone or other browser was tried.
