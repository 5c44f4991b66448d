// The chest keeps the best cloth that's been woven from each pattern.
import storage
import ./rules/book
import ./rules/cloth { Cloth, keep_best }
import ./rules/pattern { Pattern }

live saved = storage.slot("cloths", Map<Text, Cloth>())

pub live cloths = @saved.value

pub fn keep(id: Str, cloth: Cloth) { @saved.change(it => keep_best(edit it, id, cloth)) }

// The first pattern in the book that hasn't been woven, or else the very first.
pub fn first_unwoven() -> Pattern {
  book.patterns.first_where(pattern => not @cloths.has(pattern.id)) else book.patterns[0]
}
