// The verbatim form of an absolute Windows path, \\?\C:\a or \\?\UNC\server\share\a, which lifts
// the limit on its length. Windows hands such a path to the file system without tidying it.
import ./roots { ParseError, Root }
import ./spellings { components_in }

const marker = `\\?\`

// Returns the plain form of a verbatim path, or none if the text isn't marked as one.
pub fn to_plain(text: Str) -> Text? fails ParseError {
  claim if succeeds and result is some(plain) { not components_in(:windows, plain).has("..") }
  claim if succeeds and result is some(plain) and roots.split_root(:windows, plain) returns split {
    split.0 is :drive(_) | :share(_)
  }

  rest = try text.strip_prefix(marker)

  // These are only steps and separators in the plain form, which would then mean something else.
  for component in rest.trim_suffix(`\`).split('\\') {
    if component is "" | "." | ".." or component.has('/') {
      fail :bad_verbatim_component(component)
    }
  }

  spec trimmed = rest.trim_suffix(`\`)
  prove every part in trimmed.bytes.parts('\\') {
    part != ".." and spellings.is_one_component(:windows, part)
  }

  proof spellings.tidy_parts_are_components(trimmed)
  proof if rest.ends_with(`\`) { spellings.splits_at(:windows, rest, rest.size - 1) }
  prove not components_in(:windows, rest).has("..")

  (device, after) = rest.cut('\\')
  below = after else fail :device_path
  proof spellings.splits_at(:windows, rest, device.size)
  proof spellings.splits_at(:windows, `\\` + below, 1)
  prove components_in(:windows, `\`) == []
  if device.equals_no_case_ascii("UNC") { return `\\` + below }
  if roots.split_root(:windows, rest).0 is not :drive(_) { fail :device_path }
  rest
}

// Returns what comes before a verbatim path's first component.
pub fn prefix(root: Root) -> Text {
  plain = roots.prefix(root)
  if plain.strip_prefix(`\\`) is some(share) { marker + `UNC\` + share } else { marker + plain }
}
