// The verbatim form of an absolute Windows path, \\?\C:\a or \\?\UNC\server\share\a, which lifts
// the limit on its length. Windows hands such a path to the file system without tidying it.
import ./roots { ParseError, Root }

const marker = `\\?\`

// Returns the plain form of a verbatim path, or none if the text isn't marked as one.
pub fn to_plain(text: Str) -> Text? fails ParseError {
  rest = try text.strip_prefix(marker)

  // These are only steps and separators in the plain form, which would then mean something else.
  for component in rest.trim_suffix(`\`).split('\\') {
    if component is "" | "." | ".." or component.has('/') {
      fail :bad_verbatim_component(component)
    }
  }

  (device, after) = rest.cut('\\')
  below = after else fail :device_path
  if device.equals_no_case_ascii("UNC") { return `\\` + below }
  if roots.split_root(:windows, rest).0 is not :drive(_) { fail :device_path }
  rest
}

// Returns what comes before a verbatim path's first component.
pub fn prefix(root: Root) -> Text {
  plain = roots.prefix(root)
  if plain.strip_prefix(`\\`) is some(share) { marker + `UNC\` + share } else { marker + plain }
}
