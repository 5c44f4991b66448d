// A painted pattern's id holds all of it, as in "gentle_.i.-imi-.i._Spark", so a link is enough to
// give a friend the same puzzle.
import unicode
import ./design { Design, fewest_rows, grid_size }
import ./dyer { Difficulty }
import ./motif { Motif }
import ./naming
import ./pattern { Pattern }

// An id has these parts, with "_" between them. The name is last, so it may hold that sign too.
// `letters` has one for each cell's dye, with "-" between the rows.
data Parts { level: Str, letters: Str, name: Str }

fn Parts.of(id: Str) -> Parts? {
  (level, some(rest)) = id.cut('_') else return none
  (letters, some(name)) = rest.cut('_') else return none
  Parts { level, letters, name }
}

fn Parts.id(self) -> Text { "{@level}_{@letters}_{@name}" }

// The pattern that the studio makes. It's none if too few rows are painted, or the name is too
// long.
pub fn from_design(drawing: Design, typed: Str, difficulty: Difficulty) -> Pattern? {
  rows = try drawing.cropped()
  letters = rows.map(row => row.map(dye => dye.letter).join("")).join("-")
  name = naming.from_studio(typed)
  from_id(Parts { level: difficulty.name, letters, name }.id())
}

// An id may come from anyone's link, so its motif and name are held to the studio's limits.
pub fn from_id(id: Str) -> Pattern? {
  claim if result is some(pattern) {
    pattern.motif.rows.size <= grid_size and pattern.motif.column_count <= grid_size
  }

  // Work is saved under the pattern's id, and Copy link passes that on.
  claim if result is some(pattern) { pattern.id == id }

  Parts { level, letters, name } = try Parts.of(id)
  motif = try Motif.parse(letters.replace("-", " "))
  if not (fewest_rows <= motif.rows.size <= grid_size) or motif.column_count > grid_size {
    return none
  }

  if not naming.is_valid(name) { return none }
  Pattern { id, name, motif, difficulty: try Difficulty.from_name(level), seed: seed_of(letters) }
}

// The same puzzle under the name that was typed, and so with another id. It's none for a pattern
// that wasn't painted, or if the name is blank or too long.
pub fn renamed(id: Str, typed: Str) -> Pattern? {
  // The motif, the difficulty and the seed are all that the dyer is given.
  claim if from_id(id) is some(before) and result is some(after) {
    after.motif == before.motif
      and after.difficulty == before.difficulty
      and after.seed == before.seed
  }

  // Nobody's winding is left on another thread, or on other pegs.
  claim if from_id(id) is some(before) and result is some(after) {
    after.puzzle() == before.puzzle()
  }

  // A painted pattern takes the trimmed name just when that has 1 to 24 characters.
  claim if from_id(id) is some(before) and typed != before.name {
    name = unicode.trim(typed)
    if name.is_blank() or name.char_count() > 24 { result is none } else { result?.name == name }
  }

  claim if from_id(id) is some(before) and typed == before.name { result?.id == id }

  // A friend who gets the new link has the same pattern as its sender.
  claim if result is some(after) { from_id(after.id) == after }

  parts = try Parts.of(id)
  name = naming.from_renaming(parts.name, typed)
  from_id(Parts { ..parts, name }.id())
}

fn seed_of(letters: Str) -> Int {
  var hash: u32 = 0
  for letter in letters.bytes { hash = (hash *% 31) +% u32(letter) }
  hash
}
