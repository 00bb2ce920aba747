// Compares names as a person would read them.
import unicode

// Two names have the same look if they differ only in case, in how an accent was typed, or in
// characters that don't show.
fn look_of(name: Str) -> Text {
  claim never panics
  claim terminates

  var visible = ""
  for char in name.chars {
    if not unicode.is_default_ignorable(char) { visible.push_char(char) }
  }

  unicode.name_key(visible)
}

pub fn are_lookalikes(a: Str, b: Str) -> Bool { a != b and look_of(a) == look_of(b) }

// Finds a name by its look. No two of its names look alike.
pub type LookIndex { by_look: Map<Text, Text> }
  claim every look, name in @by_look { look_of(name) == look }

pub fn LookIndex.new() -> LookIndex {
  claim every name: Text { not result.has(name) }

  LookIndex { by_look: Map() }
}

pub spec fn LookIndex.has(self, name: Str) -> Bool {
  opaque
  any _, known in @by_look { known == name }
}

pub fn LookIndex.lookalike_of(self, name: Str) -> read Text? {
  claim if result is some(other) { @has(other) and are_lookalikes(name, other) }
  claim every other: Text {
    if @has(other) and are_lookalikes(name, other) { result is not none }
  }

  if @by_look.get(look_of(name)) is some(other) and other != name { other } else { none }
}

pub fn LookIndex.add(edit self, name: Str) {
  proved require every other: Text { not (@has(other) and are_lookalikes(name, other)) }

  claim every other: Text { @has(other) == (other == name or (old self).has(other)) }

  @by_look[look_of(name)] = name
}
