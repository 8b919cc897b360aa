// Comparing the names of trainees and of watches.
import unicode

// Whether a reader would take them for the same name.
pub fn are_alike(one: Str, other: Str) -> Bool { as_read(one) == as_read(other) }

// A browser shows a run of spaces as one, and some characters not at all.
fn as_read(name: Str) -> Text {
  var visible = ""
  for letter in name.chars {
    if not unicode.is_default_ignorable(letter) { visible.push_char(letter) }
  }

  unicode.name_key(unicode.words(visible).join(" "))
}
