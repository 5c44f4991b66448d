import ./book
import ./design { Cell }
import ./thread { Dye }

test "a design is cropped to its paint, and its id gives the same pattern back" {
  var drawing = Design()
  drawing.paint(Cell { row: 2, column: 5 }, :indigo, true)
  drawing.paint(Cell { row: 4, column: 5 }, :madder, false)
  pattern = from_design(drawing, " Té_1 ", :steady) else panic("it was refused")
  expect pattern.id == "steady_i.i-...-m.._Té_1" and pattern.name == "Té_1"
  expect from_id(pattern.id) == pattern
  expect from_design(drawing, "", :gentle)?.name == "My motif"
}

test "a design needs three rows" {
  var drawing = Design()
  expect from_design(drawing, "Nothing", :gentle) is none
  drawing.paint(Cell { row: 0, column: 0 }, :indigo, true)
  expect from_design(drawing, "Dots", :gentle) is none
}

test "a damaged or oversized id is refused" {
  expect from_id(
    each("", "eye", "hard_i-i-i_A", "gentle_i-ii-i_A", "gentle_i-i-i_", "gentle_i-i-i")
  ) is none
  expect from_id("gentle_{"i-".repeat(13)}i_Tall") is none
  expect from_id("gentle_i-i-i_{"n".repeat(25)}") is none
}

test "a link gives back just what was painted, less the blank margins" (
  dabs: List<(Cell, Dye, Bool)>,
  difficulty: Difficulty,
) {
  var drawing = Design(), model = Map<(Int, Int), Dye>()
  for (cell, dye, is_mirrored) in dabs {
    drawing.paint(cell, dye, is_mirrored)
    model[(cell.row, cell.column)] = dye
    if is_mirrored { model[(cell.row, 12 - cell.column)] = dye }
  }

  model.retain((_, dye) => dye != :undyed)
  rows = model.keys().map(place => place.0).sorted()
  columns = model.keys().map(place => place.1).sorted()
  made = from_design(drawing, "Dabs", difficulty)
  expect (made is none) == (rows.is_empty() or rows[rows.size - 1] - rows[0] < 2)

  opened = from_id(made?.id else return) else panic("its link was refused")
  expect opened.difficulty == difficulty
  expect opened.motif.rows.size == rows[rows.size - 1] - rows[0] + 1
  expect opened.motif.column_count == columns[columns.size - 1] - columns[0] + 1
  for row, cells in opened.motif.rows {
    for column, dye in cells {
      expect dye == (model.get((rows[0] + row, columns[0] + column)) else :undyed)
    }
  }
}

test "a name of up to 24 characters is kept, and has no part in the puzzle" {
  name = each("n".repeat(24), "織".repeat(24), "_", "i-i-i")
  (plain, named) = (from_id("gentle_i-m-i_A"), from_id("gentle_i-m-i_{name}"))
  expect named?.name == name and named?.puzzle() == plain?.puzzle()
}

test "a new name is trimmed of every kind of space, and may have any signs" {
  (typed, name) = each(
    ("  Ember ", "Ember"),
    ("\u{3000}炎\u{a0}", "炎"),
    ("R&D #1_é+?", "R&D #1_é+?"),
    (" {"🧵".repeat(24)} ", "🧵".repeat(24)),
  )
  pattern = renamed("gentle_i-i-i_Old_name", typed) else panic("it was refused")
  expect pattern.name == name and pattern.id == "gentle_i-i-i_{name}"
}

test "a blank or overlong name is refused, and so is any name for one of the book's patterns" {
  expect renamed("gentle_i-i-i_Bar", each("", "   ", "\u{3000}", "\u{200b}", "n".repeat(25)))
    is none
  for pattern in book.patterns { expect renamed(pattern.id, "Mine") is none }
}

test "a link's name keeps the spaces round it until it's edited" {
  expect renamed("gentle_i-i-i_ Bar ", " Bar ")?.id == "gentle_i-i-i_ Bar "
  expect renamed("gentle_i-i-i_ Bar ", " Bar")?.id == "gentle_i-i-i_Bar"
}

test "any name of 1 to 24 characters gives the same puzzle, and a link to it" (
  typed: Text,
  difficulty: Difficulty,
) {
  (id, name) = ("{difficulty.name}_.i.-imi-.i._Spark", unicode.trim(typed))
  expect (renamed(id, typed) is none) == (name.is_blank() or name.char_count() > 24)
  pattern = renamed(id, typed) else return
  expect pattern.name == name and from_id(pattern.id) == pattern
  expect pattern.puzzle() == from_id(id)?.puzzle()
}

test "whatever the field takes names a design as it would rename one, or else is My motif" (
  typed: Text,
) {
  var drawing = Design()
  for row in 0..3 { drawing.paint(Cell { row, column: 0 }, :indigo, false) }
  pasted = "\u{a0}{typed}\u{3000}"
  name = naming.kept_before_caret(pasted, "")
  expected = renamed("gentle_i-i-i_Bar", name) else from_id("gentle_i-i-i_My motif")
  expect from_design(drawing, name, :gentle) == expected
}
