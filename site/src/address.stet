// The address says which pattern is on the frame.
import router
import ./chest
import ./rules/book
import ./rules/link
import ./rules/pattern { Pattern }

// This is chosen just once, so that the pattern doesn't change at the moment that it's woven.
var default_pattern = chest.first_unwoven()

live linked_id = router.query("pattern") else @default_pattern.id
live linked = book.find(@linked_id) else link.from_id(@linked_id)

pub live is_broken = @linked is none
pub live pattern = @linked else @default_pattern
pub live is_painted = link.from_id(@pattern.id) is not none

pub fn go_to(next: Pattern) { router.push("/?pattern={next.id}") }

// This adds no step for Back.
pub fn replace_with(next: Pattern) { router.replace("/?pattern={next.id}") }
