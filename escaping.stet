// Keeping an error's text safe to print, though it quotes a path that isn't trusted.

part proofs/safe_escapes

// Writes each character that could disguise a message as its code, such as <U+001B>.
pub fn escape(message: Str) -> Text {
  spec chars = message.chars.remaining()

  claim result == escaped_form(chars)
  claim is_safe(result)
  claim if is_safe(message) { result == message }

  var escaped = ""
  spec var done: [Char] = []
  for c in message.chars {
    invariant done + _rest.chars.remaining() == chars
    invariant escaped == escaped_form(done)

    if needs_escape(c) {
      escaped.add("<U+{Int(c).hex(4).upper_ascii()}>")
    } else {
      escaped.push_char(c)
    }

    spec done = done + [c]
  }

  proof escaped_form_is_safe(chars)
  proof utf8_back(escaped, message)
  escaped
}

// These are the controls, the line and paragraph separators, and what marks or sets text's
// direction. `Char.is_unsafe_to_print` has more, which a message has to keep as they are.
fn needs_escape(c: Char) -> Bool {
  Int(c) is 0..=0x1f | 0x7f..=0x9f | 0x61c | 0x200e | 0x200f | 0x2028..=0x202e | 0x2066..=0x2069
}

// Whether a text is free of the characters that could disguise it in a terminal or a log. The rest
// of this file is for the claims. Keep it apart from the code, so that one slip can't change both.
pub spec fn is_safe(text: [u8]) -> Bool {
  every code in utf8_chars(text) { is_safe_code(code) }
}

spec fn is_safe_code(code: Int) -> Bool {
  0x1f < code < 0x7f
    or 0x9f < code < 0x61c
    or 0x61c < code < 0x200e
    or 0x200f < code < 0x2028
    or 0x202e < code < 0x2066
    or 0x2069 < code
}

spec fn escaped_form(chars: [Char]) -> [u8] {
  last = chars.last() else return []
  escaped_form(chars[..chars.size - 1]) + escaped_char(last)
}

spec fn escaped_char(c: Char) -> [u8] {
  code = Int(c)
  if is_safe_code(code) { return "{c}".bytes }
  ['<', 'U', '+', digit(code / 0x1000), digit(code / 0x100), digit(code / 0x10), digit(code), '>']
}

// Returns a number's last hex digit.
spec fn digit(number: Int) -> u8 { "0123456789ABCDEF".bytes[number.floor_mod(16)] }
