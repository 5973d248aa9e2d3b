// The dialects, and what each of them makes of a single name.

// :posix has slash paths, as on Linux and macOS. :windows has drive-letter and network-share paths.
pub type Dialect = posix | windows

// Why a dialect wouldn't read a name as a plain file or folder of just that name.
pub type Flaw =
  | separator  // It would be split in two.
  | forbidden_character(Char)
  | reserved_name          // It would open a device, such as CON or NUL.
  | trailing_dot_or_space  // These would be dropped, which gives another file's name.

Flaw is Shown {
  fn text(self) -> Text {
    match self {
      :separator => "contains a separator"
      :forbidden_character(c) if c < ' ' => "contains the control character 0x{Int(c).hex(2)}"
      :forbidden_character(c) => "contains the forbidden character '{c}'"
      :reserved_name => "is reserved for a device"
      :trailing_dot_or_space => "ends with a dot or a space"
    }
  }
}

const posix_separators = ascii_set("/")
const windows_separators = ascii_set(`\/`)

pub fn separators(dialect: Dialect) -> AsciiSet {
  claim every byte: u8 {
    result.has(byte) == (byte == '/' or (byte == '\\' and dialect is :windows))
  }

  match dialect {
    :posix => posix_separators
    :windows => windows_separators
  }
}

// Whether two names are sure to be the same one. Which letters past ASCII Windows matches across
// case depends on the volume, and Unicode's rules would match names that it keeps apart.
pub fn are_same(dialect: Dialect, a: Str, b: Str) -> Bool {
  match dialect {
    :posix => a == b
    :windows => a.equals_no_case_ascii(b)
  }
}

// A system call takes a zero byte as the end of the path, so no dialect allows one.
pub fn is_forbidden(dialect: Dialect, byte: u8) -> Bool {
  match dialect {
    :posix => byte == 0
    :windows => byte is 0..=31 | '<' | '>' | ':' | '"' | '|' | '?' | '*'
  }
}

// Returns the first flaw that a component has, in the order of Flaw's cases. A parent step has
// none.
pub fn flaw_in(dialect: Dialect, component: Str) -> Flaw? {
  if component == ".." { return none }
  if component.find_in(separators(dialect)) is not none { return :separator }
  if component.bytes.find_where(byte => is_forbidden(dialect, byte)) is some(at) {
    return :forbidden_character(Char(component[at]))
  }

  if dialect is :posix { return none }
  if is_device_name(component) { return :reserved_name }
  if component.bytes.last() is some('.' | ' ') { return :trailing_dot_or_space }
  none
}

// Windows ignores an extension and any spaces before it, so "nul .txt" is NUL. Windows 11 has
// dropped most of that rule, but a path's text doesn't say which version will read it.
fn is_device_name(name: Str) -> Bool {
  stem = name.cut('.').0.trim_end_chars(" ").upper_ascii()
  if stem is "CON" | "PRN" | "AUX" | "NUL" | "CONIN$" | "CONOUT$" { return true }
  number = stem.strip_prefix("COM") else stem.strip_prefix("LPT") else return false
  number is "1" | "2" | "3" | "4" | "5" | "6" | "7" | "8" | "9" | "¹" | "²" | "³"
}
