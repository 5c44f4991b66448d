// A link holds only a pattern's id, and saved work only the pegs that were chosen. So an id that
// has been published has to give the same puzzle for good. If a test here fails, undo the change to
// the code, and don't edit what's expected.
import codec
import sha256
import ./book
import ./link
import ./thread { bands }

// This has a paragraph for each of the book's patterns, and for some links.
const published: Str = embed "published.txt"

// Writes out all that a player can tell about a puzzle. That leaves out the dyer's own pegs, since
// any detours of the same lengths will do.
fn describe(id: Str) -> Text {
  puzzle = (book.find(id) else link.from_id(id) else return "{id} is gone").puzzle()
  turns = List.filled_by(puzzle.motif.rows.size, row => "{puzzle.turn_length(row)}")
  lengths = bands(puzzle.thread.units).map(band => "{band.length}{band.dye.letter}")
  var text = "{id}\nwidth: {puzzle.motif.width()}\nturns: {turns.join(" ")}"
  for line in lengths.chunks(24) { text.add("\nbands: {line.join(" ")}") }

  pegs = puzzle.solution.frame.side_pegs.sorted_by(peg => (peg.x, peg.y))
  for i, peg in pegs {
    if i == 0 or pegs[i - 1].x != peg.x { text.add("\npegs at x = {peg.x}:") }
    text.add(" {peg.y}")
  }

  text
}

test "a published id gives the same thread, turns and pegs as ever" {
  paragraph = each(published.trim().split_text("\n\n").list())
  expect describe(paragraph.lines()[0]) == paragraph
}

test "every pattern in the book is among the published" {
  for pattern in book.patterns { expect published.lines().has(pattern.id) }
}

// A slight change to the dyer may spare every puzzle in published.txt, and still move someone's
// peg.
test "links of every size and difficulty give the same puzzles as ever" {
  (level, digest) = each(
    ("gentle", "2bcdb202ce2c4d71"),
    ("steady", "0939f0f55f9f3bea"),
    ("knotty", "bcdc8dab37572234"),
  )
  stripes = "imo.g".repeat(5)
  var puzzles = ""
  for rows in 3..=13 {
    for columns in 1..=13 {
      letters = List.filled_by(rows, row => stripes[row..row + columns])
      puzzles.add(describe("{level}_{letters.join("-")}_Twill"))
    }
  }

  expect not puzzles.contains("is gone")
  expect codec.hex(sha256.sha256(puzzles)[..8]) == digest
}
