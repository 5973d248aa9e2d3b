// Why a numbered name's key is the name's key with that number.
part of matching

proof fn key_is_numbered(matching: Matching, name: Str, number: Int) {
  require matching is not :loose

  claim key_of(matching, numbered(name, number)) == numbered(key_of(matching, name), number)

  spec end = stem_size(name)
  spec stem = name[..end]
  spec extension = name[end..]
  punctuation_is_its_own_key(matching, tag(number))
  keys_add_up(matching, stem, extension)
  keys_add_up(matching, stem + tag(number), extension)
  key_keeps_stem(matching, name)
}

proof fn key_keeps_stem(matching: Matching, name: Str) {
  require matching is not :loose

  claim stem_size(key_of(matching, name)) == key_of(matching, name[..stem_size(name)]).size

  key_keeps_dots(matching, name)
  if name.bytes.find_last_where(byte => byte == '.') is some(dot) {
    spec before = name[..dot]
    spec after = name[dot + 1..]
    punctuation_is_its_own_key(matching, ".")
    keys_add_up(matching, before + ".".bytes, after)
    key_keeps_dots(matching, before)
    key_keeps_dots(matching, after)
  }
}

proof fn key_keeps_dots(matching: Matching, text: Str) {
  require matching is not :loose

  claim key_of(matching, text).has('.') == text.has('.')
  claim (key_of(matching, text).size == 0) == (text.size == 0)

  unicode.utf8_round_trips_text(text)
  forms.mapping_matches_utf8(:fold, text)
  folding_keeps_dots(utf8_chars(text))
  encoding_keeps_dots(utf8_chars(text))
  encoding_keeps_dots(key_chars(matching, utf8_chars(text)))
}

proof fn encoding_keeps_dots(chars: [Int]) {
  require every c in chars { unicode.is_scalar_value(c) }

  claim unicode.utf8_of_chars(chars).has('.') == chars.has('.')
  claim unicode.utf8_of_chars(chars).size >= chars.size
}

proof fn folding_keeps_dots(chars: [Int]) {
  decreases chars.size

  require every c in chars { unicode.is_scalar_value(c) }

  claim forms.apply_mapping(:fold, chars).has('.') == chars.has('.')
  claim forms.apply_mapping(:fold, chars).size == chars.size

  if chars.first() is some(c) {
    if c < 0x10000 {
      first_plane_keeps_dots(u16(c))
    } else if c < 0x20000 {
      second_plane_keeps_dots(u16(c - 0x10000))
    } else {
      prove forms.apply_mapping(:fold, [c]) == [c]
    }

    // The first character folds to one, which is a dot only if it was, and the rest fold apart.
    prove forms.apply_mapping(:fold, [c]).size == 1
    prove forms.apply_mapping(:fold, [c]).has('.') == (c == '.')
    foldings_add_up([c], chars[1..])
    folding_keeps_dots(chars[1..])
  }
}

// Only the first two planes of Unicode have case. The prover tries each of their characters, and
// needs the first plane in three parts to finish without a saved proof, as it must for an importer.
proof fn first_plane_keeps_dots(code: u16) {
  spec folds_to_dot = forms.apply_mapping(:fold, [Int(code)]) == ['.']

  claim if code < 0x600 { folds_to_dot == (code == '.') }
  claim if 0x600 <= code < 0x3000 { not folds_to_dot }
  claim if code >= 0x3000 { not folds_to_dot }
}

proof fn second_plane_keeps_dots(code: u16) {
  claim forms.apply_mapping(:fold, [0x10000 + code]) != ['.']
}

proof fn keys_add_up(matching: Matching, a: [u8], b: [u8]) {
  require matching is not :loose, is_utf8(a), is_utf8(b)

  claim key_of(matching, a + b) == key_of(matching, a) + key_of(matching, b)

  foldings_add_up(utf8_chars(a), utf8_chars(b))
  encodings_add_up(key_chars(matching, utf8_chars(a)), key_chars(matching, utf8_chars(b)))
}

proof fn foldings_add_up(a: [Int], b: [Int]) {
  claim forms.apply_mapping(:fold, a + b)
    == forms.apply_mapping(:fold, a) + forms.apply_mapping(:fold, b)
}

proof fn encodings_add_up(a: [Int], b: [Int]) {
  claim unicode.utf8_of_chars(a + b) == unicode.utf8_of_chars(a) + unicode.utf8_of_chars(b)
}

proof fn punctuation_is_its_own_key(matching: Matching, text: [u8]) {
  require matching is not :loose, every byte in text { ' ' <= byte <= '9' }

  claim is_utf8(text) and key_of(matching, text) == text

  unicode.utf8_round_trips_text(text)
  prove every c in utf8_chars(text) { 32 <= c <= 57 }
  punctuation_folds_to_itself(utf8_chars(text))
}

proof fn punctuation_folds_to_itself(chars: [Int]) {
  decreases chars.size
  require every c in chars { ' ' <= c <= '9' }

  claim forms.apply_mapping(:fold, chars) == chars

  if chars.size > 0 {
    prove forms.apply_mapping(:fold, [chars[0]]) == [chars[0]]
    punctuation_folds_to_itself(chars[1..])
  }
}

pub proof fn numbered_names_match(matching: Matching, a: Text, b: Text, number: Int) {
  require survives_numbering(matching), key_of(matching, a) == key_of(matching, b)

  // AGENTS.md says why the sizes are limited.
  require a.size <= Size.max_items(), b.size <= Size.max_items(), 0 <= number <= Int.max_value()

  claim key_of(matching, numbered(a, number)) == key_of(matching, numbered(b, number))
}
