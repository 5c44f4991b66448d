// What makes a painted pattern's name. A character is a Unicode code point.
import unicode

pub const longest_name = 24
pub const default_name = "My motif"

// A name from a link is taken as it stands, so it may have spaces round it.
pub fn is_valid(name: Str) -> Bool { not name.is_blank() and is_short_enough(name) }

fn is_short_enough(name: Str) -> Bool { name.char_count() <= longest_name }

// The name that the studio makes of what was typed.
pub fn from_studio(typed: Str) -> Text {
  if typed.is_blank() { default_name } else { unicode.trim(typed) }
}

// The name that Rename makes of what was typed. Saving a name as it stands changes nothing.
pub fn from_renaming(present: Str, typed: Str) -> Text {
  if typed == present { typed } else { unicode.trim(typed) }
}

// What stays of the text before the caret, once any that makes a name too long is left out.
pub fn kept_before_caret(before: Str, after: Str) -> Str {
  counts = List.filled_by(before.char_count(), i => i + 1)
  before.first_chars(counts.partition_point(count => {
    is_short_enough(unicode.trim("{before.first_chars(count)}{after}"))
  }))
}
