// Why an escaped message is safe, and why one that's already safe is left alone.
part of escaping

proof fn escaped_form_is_safe(chars: [Char]) {
  decreases chars.size

  claim is_utf8(escaped_form(chars)) and is_safe(escaped_form(chars))
  claim if every c in chars { is_safe_code(Int(c)) } {
    utf8_chars(escaped_form(chars)) == chars.map(c => Int(c))
  }

  if chars.last() is some(last) {
    spec before = chars[..chars.size - 1]
    escaped_form_is_safe(before)
    escaped_char_is_safe(last)
    utf8_join(escaped_form(before), escaped_char(last))

    // No new character can form where the two parts meet.
    utf8_chars_join(escaped_form(before), escaped_char(last))
  }
}

proof fn escaped_char_is_safe(c: Char) {
  claim is_utf8(escaped_char(c)) and is_safe(escaped_char(c))
  claim if is_safe_code(Int(c)) { utf8_chars(escaped_char(c)) == [Int(c)] }
}
