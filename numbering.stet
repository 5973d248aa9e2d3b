// The name that a file gets when its own is taken.
import ./names { Dialect }

// Puts a number before a name's extension, as in "notes (2).txt". The extension starts at the last
// dot, unless that's the first character.
pub fn with_number(name: Str, number: Int) -> Text {
  claim result == numbered(name, number)

  end = if name.bytes.find_last('.') is some(dot) and dot > 0 { dot } else { name.size }
  "{name[..end]} ({number}){name[end..]}"
}

// The same, for the claims. Keep it apart from the code, so that one slip can't change both.
pub spec fn numbered(name: [u8], number: Int) -> [u8] {
  claim if is_utf8(name) { is_utf8(result) }

  name[..stem_size(name)] + tag(number) + name[stem_size(name)..]
}

pub spec fn tag(number: Int) -> [u8] { " (".bytes + signed_decimal(number) + ")".bytes }

pub spec fn stem_size(name: [u8]) -> Int {
  claim 0 <= result <= name.size

  match name.find_last_where(byte => byte == '.') {
    none | some(0) => name.size
    some(dot) => dot
  }
}

pub proof fn adds_no_flaw(dialect: Dialect, name: Str, number: Int, renamed: Str) {
  require names.is_flawless(dialect, name), name != "..", number >= 0
  require renamed == numbered(name, number)

  claim names.is_flawless(dialect, renamed) and renamed != ".."

  prove every byte in renamed.bytes { names.is_allowed_byte(dialect, byte) }

  // What's before the first dot is as it was, or else it ends with the number.
  spec head = name.bytes.cut('.').0
  spec new_head = renamed.bytes.cut('.').0
  if head.size < stem_size(name) {
    prove new_head == head
  } else {
    prove new_head == head + tag(number)
  }
}
