// Keeping an error's text safe to print, though it quotes a path that isn't trusted.

// Whether a text is free of the characters that could disguise it in a terminal or a log.
pub spec fn is_safe(text: [u8]) -> Bool {
  every code in utf8_chars(text) { is_safe_code(code) }
}

spec fn is_safe_code(code: Int) -> Bool {
  0x1f < code < 0x7f or 0x9f < code < 0x2028 or 0x202e < code < 0x2066 or 0x2069 < code
}
