// The name that a file gets when its own is taken.

// Puts a number before a name's extension, as in "notes (2).txt". The extension starts at the last
// dot, unless that's the first character.
pub fn with_number(name: Str, number: Int) -> Text {
  end = if name.bytes.find_last('.') is some(dot) and dot > 0 { dot } else { name.size }
  "{name[..end]} ({number}){name[end..]}"
}
