// The verbatim form of an absolute Windows path, \\?\C:\a or \\?\UNC\server\share\a, which lifts
// the limit on its length. Windows hands such a path to the file system without tidying it.

part proofs/verbatim_round_trip

import ./roots { ParseError, Root }
import ./spellings { components_in }

const marker = `\\?\`

// Returns the plain form of a verbatim path, or none if the text isn't marked as one.
pub fn to_plain(text: Str) -> Text? fails ParseError {
  claim if succeeds and result is some(plain) { not components_in(:windows, plain).has("..") }
  claim if succeeds and result is some(plain) and roots.split_root(:windows, plain) returns split {
    split.0 is :drive(_) | :share(_)
  }

  rest = try text.strip_prefix(marker)
  check_components(rest.trim_suffix(`\`))
  proof if rest.ends_with(`\`) { spellings.splits_at(:windows, rest, rest.size - 1) }

  (device, after) = rest.cut('\\')
  below = after else fail :device_path

  // A share's plain form has the same components, apart from UNC.
  proof spellings.splits_at(:windows, rest, device.size)
  proof spellings.splits_at(:windows, `\\` + below, 1)
  if device.equals_no_case_ascii("UNC") { return `\\` + below }
  if roots.split_root(:windows, rest).0 is not :drive(_) { fail :device_path }
  rest
}

// These are only steps and separators in the plain form, which would then mean something else.
fn check_components(text: Str) fails ParseError {
  claim succeeds == are_names(text.bytes.parts('\\'))
  claim if succeeds { not components_in(:windows, text).has("..") }

  for component in text.split('\\') {
    if component is "" | "." | ".." or component.has('/') {
      fail :bad_verbatim_component(component)
    }
  }

  proof spellings.tidy_parts_are_components(text)
}

spec fn are_names(parts: [[u8]]) -> Bool {
  every part in parts { part != ".." and spellings.is_one_component(:windows, part) }
}

// Returns what comes before a verbatim path's first component.
pub fn prefix(root: Root) -> Text {
  claim result == spelling_of(root)

  plain = root.text()
  if plain.strip_prefix(`\\`) is some(share) { marker + `UNC\` + share } else { marker + plain }
}

pub spec fn spelling_of(root: Root) -> [u8] {
  plain = roots.spelling_of(root)
  if root is :share(_) { `\\?\UNC`.bytes + plain[1..] } else { `\\?\`.bytes + plain }
}
