// The dialects, and what each of them makes of a single name.
import ./escaping

// :posix has slash paths, as on Linux and macOS. :windows has drive-letter and network-share paths.
pub type Dialect = posix | windows

// Why a dialect wouldn't read a name as an ordinary file or folder of just that name.
pub type Flaw =
  | separator  // It would be split in two.
  | forbidden_character(Char)
  | reserved_name          // It would open a device, such as CON or NUL.
  | trailing_dot_or_space  // These would be dropped, which gives another file's name.

Flaw is Shown {
  fn text(self) -> Text {
    claim escaping.is_safe(result)

    message = match self {
      :separator => "contains a separator"
      :forbidden_character(c) if c < ' ' => "contains the control character 0x{Int(c).hex(2)}"
      :forbidden_character(c) => "contains the forbidden character '{c}'"
      :reserved_name => "is reserved for a device"
      :trailing_dot_or_space => "ends with a dot or a space"
    }

    escaping.escape(message)
  }
}

const posix_separators = ascii_set("/")
const windows_separators = ascii_set(`\/`)

pub fn separators(dialect: Dialect) -> AsciiSet {
  claim every byte: u8 {
    result.has(byte) == (byte == '/' or (byte == '\\' and dialect is :windows))
  }

  match dialect {
    :posix => posix_separators
    :windows => windows_separators
  }
}

// The separator that a dialect's paths are written with.
pub table usual_separator(dialect: Dialect) -> Str {
  :posix   => "/"
  :windows => `\`
}

// Whether two names are sure to be the same one. Which letters past ASCII Windows matches across
// case depends on the volume, and Unicode's rules would match names that it keeps apart.
pub fn are_same(dialect: Dialect, a: Str, b: Str) -> Bool {
  match dialect {
    :posix => a == b
    :windows => a.equals_no_case_ascii(b)
  }
}

// A system call takes a zero byte as the end of the path, so no dialect allows one.
pub fn is_forbidden(dialect: Dialect, byte: u8) -> Bool {
  match dialect {
    :posix => byte == 0
    :windows => byte is 0..=31 | '<' | '>' | ':' | '"' | '|' | '?' | '*'
  }
}

// Returns the first flaw that a component has, in the order of Flaw's cases. A parent step has
// none.
pub fn flaw_in(dialect: Dialect, component: Str) -> Flaw? {
  // The other claims say "has no flaw" by `is_flawless`, and this ties them to the code.
  claim (result is none) == is_flawless(dialect, component)

  // The flaw that it reports is really there.
  claim match result {
    none => true
    some(:separator) => component.has('/') or (dialect is :windows and component.has('\\'))
    some(:forbidden_character(c)) => any byte in component.bytes {
      Char(byte) == c and not is_allowed_byte(dialect, byte)
    }
    some(:reserved_name) => dialect is :windows and is_reserved(component)
    some(:trailing_dot_or_space) => dialect is :windows and ends_with_dot_or_space(component)
  }

  if component == ".." { return none }
  if component.find_in(separators(dialect)) is not none { return :separator }
  if component.bytes.find_where(byte => is_forbidden(dialect, byte)) is some(at) {
    return :forbidden_character(Char(component[at]))
  }

  if dialect is :posix { return none }
  if is_device_name(component) { return :reserved_name }
  if component.bytes.last() is some('.' | ' ') { return :trailing_dot_or_space }
  none
}

// Windows ignores an extension and any spaces before it, so "nul .txt" is NUL. Windows 11 has
// dropped most of that rule, but a path's text doesn't say which version will read it.
fn is_device_name(name: Str) -> Bool {
  claim result == is_reserved(name)

  stem = name.cut('.').0.trim_end_chars(" ").upper_ascii()
  if stem is "CON" | "PRN" | "AUX" | "NUL" | "CONIN$" | "CONOUT$" { return true }
  number = stem.strip_prefix("COM") else stem.strip_prefix("LPT") else return false
  number is "1" | "2" | "3" | "4" | "5" | "6" | "7" | "8" | "9" | "¹" | "²" | "³"
}

// The rest of this file says the same for the claims. Keep it apart from the code above, so that
// one slip can't change both.
pub spec fn is_flawless(dialect: Dialect, component: [u8]) -> Bool {
  if component == ".." { return true }
  (every byte in component { is_allowed_byte(dialect, byte) })
    and (dialect is :posix or not (is_reserved(component) or ends_with_dot_or_space(component)))
}

pub spec fn is_allowed_byte(dialect: Dialect, byte: u8) -> Bool {
  match dialect {
    :posix => byte is not 0 | '/'
    :windows => byte >= 32 and byte is not '/' | '\\' | '<' | '>' | ':' | '"' | '|' | '?' | '*'
  }
}

spec fn ends_with_dot_or_space(name: [u8]) -> Bool { name.ends_with(".") or name.ends_with(" ") }

spec fn is_reserved(name: [u8]) -> Bool {
  stem = lower_stem(name)
  stem is "con" | "prn" | "aux" | "nul" | "conin$" | "conout$"
    or stem is "com1" | "com2" | "com3" | "com4" | "com5" | "com6" | "com7" | "com8" | "com9"
    or stem is "lpt1" | "lpt2" | "lpt3" | "lpt4" | "lpt5" | "lpt6" | "lpt7" | "lpt8" | "lpt9"
    or stem is "com¹" | "com²" | "com³" | "lpt¹" | "lpt²" | "lpt³"
}

// This can't call code, even `lower_ascii`. AGENTS.md says why.
spec fn lower_stem(name: [u8]) -> [u8] {
  opaque

  claim result == name.cut('.').0.trim_end_chars(" ").lower_ascii()

  head = name.cut('.').0
  last = head.find_last_where(byte => byte != ' ') else return []
  head[..=last].map(byte => if 'A' <= byte <= 'Z' { byte + 32 } else { byte })
}

// Two spellings of one name have a flaw together, or not at all.
pub proof fn flaws_ignore_case(dialect: Dialect, a: Str, b: Str) {
  // AGENTS.md says why the sizes are limited.
  require a.size <= Size.max_items(), b.size <= Size.max_items(), are_same(dialect, a, b)

  claim is_flawless(dialect, a) == is_flawless(dialect, b)

  // Case doesn't move a dot or a space, so the two have the same stem.
  prove every i in 0..a.size { a[i].lower_ascii() == b[i].lower_ascii() }

  spec head_a = a.bytes.cut('.').0
  spec head_b = b.bytes.cut('.').0
  prove head_a.size == head_b.size
  prove head_a.trim_end_chars(" ").size == head_b.trim_end_chars(" ").size
  prove head_a.trim_end_chars(" ").lower_ascii() == head_b.trim_end_chars(" ").lower_ascii()
}
