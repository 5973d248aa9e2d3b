// Which components a text spells. The claims about parsing and printing are stated in these terms,
// and none of this is compiled.
import ./names { Dialect }

pub spec fn is_separator(dialect: Dialect, byte: u8) -> Bool {
  byte == '/' or (byte == '\\' and dialect is :windows)
}

pub spec fn usual_separator(dialect: Dialect) -> u8 {
  if dialect is :posix { '/' } else { '\\' }
}

pub spec fn is_one_component(dialect: Dialect, text: [u8]) -> Bool {
  text != "" and text != "." and every byte in text { not is_separator(dialect, byte) }
}

// Returns what's between the separators, apart from what's empty or ".".
pub spec fn components_in(dialect: Dialect, text: [u8]) -> [[u8]] {
  decreases text.size

  claim every component in result { is_one_component(dialect, component) }

  end = text.find_where(byte => is_separator(dialect, byte))
    else return if text is "" | "." { [] } else { [text] }
  components_in(dialect, text[..end]) + components_in(dialect, text[end + 1..])
}

// A text can be read in two halves, at any of its separators.
pub proof fn splits_at(dialect: Dialect, text: [u8], at: Int) {
  decreases text.size

  require 0 <= at < text.size, is_separator(dialect, text[at])

  claim components_in(dialect, text)
    == components_in(dialect, text[..at]) + components_in(dialect, text[at + 1..])

  if text.find_where(byte => is_separator(dialect, byte)) is some(end) and end < at {
    splits_at(dialect, text[end + 1..], at - end - 1)
  }
}

// Splitting only at backslashes gives the same components, if there's nothing to tidy.
pub proof fn tidy_parts_are_components(text: [u8]) {
  decreases text.size

  require every part in text.parts('\\') { is_one_component(:windows, part) }

  claim components_in(:windows, text) == text.parts('\\')

  spec end = text.find_or_end('\\')
  if end < text.size { tidy_parts_are_components(text[end + 1..]) }
}
