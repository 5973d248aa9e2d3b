// Why an escaped message is safe, and why one that's already safe is left alone.
part of escaping

proof fn spelling_is_safe(chars: [Char]) {
  decreases chars.size

  claim is_utf8(spelling_of(chars)) and is_safe(spelling_of(chars))
  claim if every c in chars { is_safe_code(Int(c)) } {
    utf8_chars(spelling_of(chars)) == chars.map(c => Int(c))
  }

  if chars.last() is some(last) {
    spec before = chars[..chars.size - 1]
    spelling_is_safe(before)
    char_spelling_is_safe(last)
    utf8_join(spelling_of(before), spelling_of_char(last))

    // No new character can form where the two spellings meet.
    utf8_chars_join(spelling_of(before), spelling_of_char(last))
  }
}

proof fn char_spelling_is_safe(c: Char) {
  claim is_utf8(spelling_of_char(c)) and is_safe(spelling_of_char(c))
  claim if is_safe_code(Int(c)) { utf8_chars(spelling_of_char(c)) == [Int(c)] }
}
