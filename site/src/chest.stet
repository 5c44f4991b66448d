// The chest keeps the best cloth that's been woven from each pattern.
import storage
import ./rules/book
import ./rules/cloth { Cloth, StoredCloth, find_kept, keep_best }
import ./rules/pattern { Pattern }
import ./rules/rekey { rekey }

live saved = storage.slot("cloths", Map<Text, StoredCloth>())

pub live has_failed = @saved.has_failed

pub fn cloth_for(pattern: Pattern) -> Cloth? { find_kept(@saved.value, pattern.id, pattern.motif) }

pub fn keep(id: Str, cloth: Cloth) { @saved.change(it => keep_best(edit it, id, cloth)) }

pub fn save_again() {
  @saved.change(_ => {})
}

pub fn move(from: Str, to: Str) { @saved.change(it => rekey(edit it, from, to)) }

// The first pattern in the book that hasn't been woven, or else the very first.
pub fn first_unwoven() -> Pattern {
  book.patterns.first_where(pattern => cloth_for(pattern) is none) else book.patterns[0]
}
