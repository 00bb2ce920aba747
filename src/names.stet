// Compares names as a person would read them.
import unicode

// Two names have the same look if they differ only in case, in how an accent was typed, or in
// characters that don't show.
fn look_of(name: Str) -> Text {
  var visible = ""
  for char in name.chars {
    if not unicode.is_default_ignorable(char) { visible.push_char(char) }
  }

  unicode.name_key(visible)
}

pub fn are_lookalikes(a: Str, b: Str) -> Bool { a != b and look_of(a) == look_of(b) }
