// Which names a file system would keep in one place. Containment has its own rule, in names.stet,
// since it has to be sure that two names are the same, and a plan that they differ.

part proofs/numbered_keys

import unicode
import unicode/forms
import ./names { Dialect }
import ./numbering { numbered, stem_size, tag }

pub type Matching = exact | simple_case | loose

pub table for_target(dialect: Dialect, is_loose: Bool) -> Matching {
  :windows | _     => :simple_case
  :posix   | true  => :loose
  :posix   | false => :exact
}

pub fn Matching.keys(self, components: [Text]) -> List<Text> {
  claim result.size == components.size
  claim every i in 0..result.size { result[i] == key_of(self, components[i]) }

  components.map(name => @key(name))
}

// Two names match if they have the same key.
fn Matching.key(self, name: Str) -> Text {
  claim result == key_of(self, name)

  key = match self {
    :exact => name
    :simple_case => unicode.fold_simple(name)
    :loose => unicode.nfd(unicode.fold_full(unicode.nfd(name)))
  }

  prove utf8_chars(key) == key_chars(self, utf8_chars(name)) by {
    forms.mapping_matches_utf8(:fold, name)
    forms.form_matches_spec(:nfd, name)
    forms.mapping_matches_utf8(:fold_full, unicode.nfd(name))
    forms.form_matches_spec(:nfd, unicode.fold_full(unicode.nfd(name)))
  }

  proof unicode.utf8_round_trips_text(key)
  key
}

// The same, by the Unicode Standard's definitions, for the claims.
pub spec fn key_of(matching: Matching, name: [u8]) -> [u8] {
  opaque

  unicode.utf8_of_chars(key_chars(matching, utf8_chars(name)))
}

spec fn key_chars(matching: Matching, chars: [Int]) -> [Int] {
  match matching {
    :exact => chars
    :simple_case => forms.apply_mapping(:fold, chars)
    :loose =>
      forms.normalize_spec(:nfd, forms.apply_mapping(:fold_full, forms.normalize_spec(:nfd, chars)))
  }
}

// Whether numbering a name just numbers its key, so that names which match still do with a number.
pub spec fn survives_numbering(matching: Matching) -> Bool {
  opaque

  every name: Text {
    every number: Int {
      key_of(matching, numbered(name, number)) == numbered(key_of(matching, name), number)
    }
  }
}

// Loose matching does too, but that's only tested: Stet has no lemma on normalizing a text in
// parts.
pub proof fn strict_matching_survives_numbering(matching: Matching) {
  require matching is not :loose

  claim survives_numbering(matching)

  prove every name: Text {
    every number: Int {
      key_of(matching, numbered(name, number)) == numbered(key_of(matching, name), number)
    }
  } by {
    key_is_numbered(matching, name, number)
  }
}
