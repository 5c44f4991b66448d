// The chest keeps each pattern's saved work: its winding, its chalk and its best cloth. Each of
// those has a slot in the browser's storage, where it's kept under the pattern's id.
import storage
import ./play
import ./rules/book
import ./rules/cloth { Cloth, StoredCloth, find_kept, keep_best }
import ./rules/link
import ./rules/pattern { Pattern }
import ./rules/peg { Peg }
import ./rules/rekey { rekey }

live windings =
  storage.slot("windings", Map<Text, List<Peg>>(), on.outside_change: play.follow_other_tab())

live chalkings =
  storage.slot("chalk", Map<Text, List<List<Peg>>>(), on.outside_change: play.follow_other_tab())

live cloths = storage.slot("cloths", Map<Text, StoredCloth>())

// A change that there was no room for stays in its slot, and is saved along with the next one.
live is_all_saved = not (@windings.has_failed or @chalkings.has_failed or @cloths.has_failed)

// The pegs that were chosen for the thread, and for each row's line of chalk.
pub data Work { moves: List<Peg>, chalk: List<List<Peg>> }

pub fn moves_for(id: Str) -> List<Peg> { @windings.value.get(id) else [] }

pub fn chalk_for(id: Str) -> List<List<Peg>> { @chalkings.value.get(id) else [] }

pub fn cloth_for(pattern: Pattern) -> Cloth? { find_kept(@cloths.value, pattern.id, pattern.motif) }

pub fn has_work(pattern: Pattern) -> Bool {
  not moves_for(pattern.id).is_empty()
    or chalk_for(pattern.id).any(line => not line.is_empty())
    or cloth_for(pattern) is not none
}

// The first pattern in the book that hasn't been woven, or else the very first.
pub fn first_unwoven() -> Pattern {
  book.patterns.first_where(pattern => cloth_for(pattern) is none) else book.patterns[0]
}

// The windings are also the list of the patterns that someone has taken up, so one that isn't wound
// yet has an empty winding. The book shows the painted ones after its own twelve.
pub live own_patterns = @windings.value.keys().filter_map(id => link.from_id(id))

pub fn is_listed(id: Str) -> Bool { @windings.value.has(id) }

fn ensure_listed(edit saved: Map<Text, List<Peg>>, id: Str, moves: [Peg] = []) {
  if not saved.has(id) { saved[id] = moves }
}

pub fn add(id: Str) { @windings.change(it => ensure_listed(edit it, id)) }

// Lists a pattern and saves its work. Chalk alone leaves a saved winding as it is.
pub fn save(id: Str, work: Work, has_moved: Bool) {
  @windings.change(it => {
    if has_moved { it[id] = copy work.moves } else { ensure_listed(edit it, id, work.moves) }
  })

  @chalkings.change(it => it[id] = copy work.chalk)
}

pub fn keep_cloth(id: Str, cloth: Cloth) { @cloths.change(it => keep_best(edit it, id, cloth)) }

// Moves all of a pattern's work to its new id, and lists that. Returns false, and leaves the work
// where it was, if the new id has work of its own or the move can't be saved whole.
pub fn move(from: Str, renamed: Pattern) -> Bool {
  save_again()
  if not @is_all_saved or has_work(renamed) { return false }
  to = renamed.id
  cloths_before = copy @cloths.value
  chalk_before = copy @chalkings.value
  windings_before = copy @windings.value

  // The windings go last, since they list the book, and merging a twin frees room that could be
  // taken.
  @cloths.change(it => rekey(edit it, from, to))
  if @is_all_saved { @chalkings.change(it => rekey(edit it, from, to)) }
  if @is_all_saved {
    @windings.change(it => {
      rekey(edit it, from, to)
      ensure_listed(edit it, to)
    })
  }

  if @is_all_saved { return true }

  // In the opposite order, each slot needs only the room that it had a moment ago.
  @windings.set(windings_before)
  @chalkings.set(chalk_before)
  @cloths.set(cloths_before)
  false
}

// Saves whatever there was no room for earlier.
fn save_again() {
  @cloths.change(_ => {})
  @chalkings.change(_ => {})
  @windings.change(_ => {})
}
