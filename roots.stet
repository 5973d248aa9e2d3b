// The kinds of root that a path can have, and how each is read and written.
import ./escaping
import ./names { Dialect }
import ./spellings { components_in }

// Always in upper case, so that a drive has one spelling.
pub type DriveLetter = Char where 'A' <= it <= 'Z'

pub data Share { server: Text, name: Text }

// Where a path starts from. Both dialects have :relative, :slash is POSIX's, and the rest are
// Windows's.
pub type Root =
  | relative                     // a/b starts in the current folder.
  | slash                        // /a
  | current_drive                // \a starts at the root of whichever drive or share is current.
  | drive_relative(DriveLetter)  // C:a starts in that drive's current folder.
  | drive(DriveLetter)           // C:\a
  | share(Share)                 // \\server\share\a

pub type ParseError =
  | empty
  | incomplete_share  // It starts with two separators, but lacks a server or a share.
  | bad_share_name(Text)  // This can't be the name of a server or a share.
  | device_path  // Such as \\.\pipe\x, where a parent step can reach any other device.
  | bad_verbatim_component(Text)  // It's empty, "." or "..", or has a slash.

ParseError is Shown {
  fn text(self) -> Text {
    claim escaping.is_safe(result)

    message = match self {
      :empty => "the path is empty"
      :incomplete_share => "a network path needs both a server and a share"
      :bad_share_name(name) => "\"{name}\" can't be the name of a server or a share"
      :device_path => "the path names a device, and not a drive or a share"
      :bad_verbatim_component(component) =>
        "a verbatim path can't have the component \"{component}\""
    }

    escaping.escape(message)
  }
}

// Whether the root is the same place whatever the current drive and folder are.
pub fn Root.is_absolute(self) -> Bool { self is :slash | :drive(_) | :share(_) }

// Whether the root is the top of a tree, and so its own parent.
pub fn is_top(root: Root) -> Bool {
  claim result == (root is :slash | :current_drive | :drive(_) | :share(_))

  root is not :relative | :drive_relative(_)
}

// Whether a path in the dialect can have this root.
pub spec fn belongs_to(dialect: Dialect, root: Root) -> Bool {
  match root {
    :relative => true
    :slash => dialect is :posix
    :current_drive | :drive_relative(_) | :drive(_) => dialect is :windows
    :share(share) =>
      dialect is :windows and is_share_name(share.server) and is_share_name(share.name)
  }
}

spec fn is_share_name(name: [u8]) -> Bool {
  (every byte in name { names.is_allowed_byte(:windows, byte) })
    and any byte in name { byte is not '.' | ' ' }
}

// Returns the drive that a root names, if it names one.
pub fn letter_of(root: Root) -> DriveLetter? {
  if root is :drive(letter) | :drive_relative(letter) { letter } else { none }
}

pub fn are_same(a: Root, b: Root) -> Bool {
  claim result == match (a, b) {
    (:share(x), :share(y)) => x.server.lower_ascii() == y.server.lower_ascii()
      and x.name.lower_ascii() == y.name.lower_ascii()
    else => a == b
  }

  if a is :share(x) and b is :share(y) {
    names.are_same(:windows, x.server, y.server) and names.are_same(:windows, x.name, y.name)
  } else {
    a == b
  }
}

Root is Shown {
  // Returns what comes before a plain path's first component, with nothing escaped.
  fn text(self) -> Text {
    claim result == spelling_of(self)

    match self {
      :relative => ""
      :slash => "/"
      :current_drive => "\\"
      :drive_relative(letter) => "{letter}:"
      :drive(letter) => "{letter}:\\"
      :share(share) => share.text()
    }
  }
}

Share is Shown {
  fn text(self) -> Text {
    claim result == spelling_of(:share(self))

    "\\\\{@server}\\{@name}\\"
  }
}

pub spec fn spelling_of(root: Root) -> [u8] {
  match root {
    :relative => ""
    :slash => "/"
    :current_drive => `\`
    :drive_relative(letter) => [u8(letter), ':']
    :drive(letter) => [u8(letter), ':', '\\']
    :share(share) => `\\`.bytes + share.server + `\` + share.name + `\`
  }
}

// Whether Windows could take a first component for part of the root, as with "C:" or the "??" of a
// device path. Windows takes any character before a colon for a drive, and not only a letter.
pub fn would_absorb(root: Root, first: Str) -> Bool {
  (root is :relative and first.has(':')) or (root is :current_drive and first == "??")
}

// Returns a path's root, and the text that follows it.
pub fn split_root(dialect: Dialect, text: Str) -> (Root, Str) fails ParseError {
  claim if succeeds { belongs_to(dialect, result.0) }

  // An absolute root ends at a separator, so it doesn't leave a part of a name behind.
  claim if succeeds and result.0 is :drive(_) | :share(_) and result.1 != "" {
    text.ends_with(result.1)
      and result.1.size < text.size
      and spellings.is_separator(dialect, text[text.size - result.1.size - 1])
  }

  // An empty text is usually a setting that was left out, so it isn't taken for the current folder.
  if text.is_empty() { fail :empty }

  match dialect {
    :posix => (if text.starts_with("/") { :slash } else { :relative }, text)
    :windows => split_windows_root(text)
  }
}

fn split_windows_root(text: Str) -> (Root, Str) fails ParseError {
  if text.starts_with(`\??\`) { fail :device_path }
  if after_separator(text) is some(rest) {
    return if after_separator(rest) is some(network) {
      split_share(network)
    } else {
      (:current_drive, rest)
    }
  }

  split_drive(text) else (:relative, text)
}

fn split_drive(text: Str) -> (Root, Str)? {
  (before, after) = text.cut(':')
  rest = try after
  [byte] = before.bytes else return none
  letter = try DriveLetter.of(Char(byte.upper_ascii()))
  if after_separator(rest) is some(below) {
    (:drive(letter), below)
  } else {
    (:drive_relative(letter), rest)
  }
}

// Reads what follows the two separators at the start of a network path.
fn split_share(text: Str) -> (Root, Str) fails ParseError {
  (server, after_server) = text.cut_in(names.separators(:windows))
  if server is "." | "?" { fail :device_path }
  (name, rest) = (after_server else fail :incomplete_share).cut_in(names.separators(:windows))
  check_share_name(server)
  check_share_name(name)
  (:share(Share { server, name }), rest else "")
}

// A name such as ".." is refused since programs disagree on whether it's part of the root.
fn check_share_name(name: Str) fails ParseError {
  if name.is_empty() { fail :incomplete_share }
  if name.bytes.all(byte => byte is '.' | ' ')
      or name.bytes.any(byte => names.is_forbidden(:windows, byte)) {
    fail :bad_share_name(name)
  }
}

fn after_separator(text: Str) -> Str? { text.strip_prefix(`\`) else text.strip_prefix("/") }
