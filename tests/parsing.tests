import purepath { Dialect, Root, Share, parse }
import ./samples

fn parts(dialect: Dialect, text: Str) -> (Root, List<Text>) {
  path = parse(dialect, text)
  (path.root, path.components)
}

fn share(server: Str, name: Str) -> Root { :share(Share { server, name }) }

test parts {
  :posix, "/"                      => (:slash, [])
  :posix, "."                      => (:relative, [])
  :posix, "/usr/lib"               => (:slash, ["usr", "lib"])
  :posix, "//usr///lib/"           => (:slash, ["usr", "lib"])
  :posix, "./a/./../é"             => (:relative, ["a", "..", "é"])
  :posix, `C:\a`                   => (:relative, [`C:\a`])
  :posix, `\\host\docs`            => (:relative, [`\\host\docs`])
  :windows, `a\b/c`                => (:relative, ["a", "b", "c"])
  :windows, `\`                    => (:current_drive, [])
  :windows, "/a"                   => (:current_drive, ["a"])
  :windows, "C:"                   => (:drive_relative('C'), [])
  :windows, `z:..\a`               => (:drive_relative('Z'), ["..", "a"])
  :windows, `C:\`                  => (:drive('C'), [])
  :windows, `c:/a\\b\.\`           => (:drive('C'), ["a", "b"])
  :windows, `.\C:\a`               => (:relative, ["C:", "a"])
  :windows, `1:\a`                 => (:relative, ["1:", "a"])
  :windows, `é:\a`                 => (:relative, ["é:", "a"])
  :windows, `CD:\a`                => (:relative, ["CD:", "a"])
  :windows, `\\host\docs`          => (share("host", "docs"), [])
  :windows, `\\host\C$\`           => (share("host", "C$"), [])
  :windows, `//10.0.0.1/my docs\a` => (share("10.0.0.1", "my docs"), ["a"])
  :windows, `\\host.\docs \a`      => (share("host.", "docs "), ["a"])
  :windows, `\/host/docs/..`       => (share("host", "docs"), [".."])
}

fn is_absolute(dialect: Dialect, text: Str) -> Bool { parse(dialect, text).is_absolute() }

test is_absolute {
  :posix, "/a"            => true
  :posix, "a"             => false
  :posix, `C:\a`          => false
  :windows, `C:\a`        => true
  :windows, `\\host\docs` => true
  :windows, "C:a"         => false
  :windows, `\a`          => false
  :windows, "/a"          => false
  :windows, "a"           => false
}

test "an empty text isn't a path" { expect parse(each(Dialect.all), "") fails :empty }

test "a network path needs a server and a share" {
  text = each(`\\`, `\\host`, `\\host\`, `\\host\\docs`, `\\\docs\a`, "//host")
  expect parse(:windows, text) fails :incomplete_share
}

test "a server or a share can't be a step, or have a forbidden character" {
  expect parse(:windows, `\\host\..\a`) fails :bad_share_name("..")
  expect parse(:windows, `\\host\.\a`) fails :bad_share_name(".")
  expect parse(:windows, `\\.. \docs`) fails :bad_share_name(".. ")
  expect parse(:windows, `\\host\C:\a`) fails :bad_share_name("C:")
}

test "a device path is refused" {
  text = each(`\\.\pipe\x`, `\\.\C:\..\D:\a`, "//./COM1", "//?/C:/a", `\??\C:\a`, `\\.`)
  expect parse(:windows, text) fails :device_path
}

test "each letter names a drive, in either case, and nothing else does" {
  drives = List.filled_by(256, code => "{Char(u8(code))}:").filter_map(text => {
    if samples.windows(text).root is :drive_relative(letter) { "{letter}" } else { none }
  })

  expect drives.join("") == "ABCDEFGHIJKLMNOPQRSTUVWXYZ".repeat(2)
}

// A model that splits the whole text first, and reads the root from the pieces. It returns none for
// a text that's refused.
fn modeled_parts(text: Str) -> (Root, List<Text>)? {
  if text == "" or text.starts_with(`\??\`) { return none }
  pieces: List<Text> = text.replace("/", `\`).split('\\').map(piece => "{piece}")
  (root, rest): (Root, List<Text>) = match pieces {
    ["", "", server, name, ..] if is_share_name(server) and is_share_name(name) =>
      (share(server, name), pieces[4..])
    ["", "", _, ..] => return none
    ["", ..] => (:current_drive, pieces)
    ["c:", _, ..] => (:drive('C'), pieces[1..])
    [first, ..] if first.starts_with("c:") => (:drive_relative('C'), ["{first[2..]}"] + pieces[1..])
    else => (:relative, pieces)
  }

  (root, rest.filter(piece => piece is not "" | "."))
}

// Of the characters that are tried here, only "c" makes a name, and only ":" and "?" are forbidden.
fn is_share_name(name: Str) -> Bool { name.has('c') and not name.has(':') and not name.has('?') }

test "every short Windows text is read as the model reads it" {
  start = each("", `\\`, `/\c`, "//c/", `\?`)
  for rest in samples.texts_of([`\`, "/", ".", "c", ":", "?", " "], 5) {
    text = start + rest
    if text.starts_with(`\\?\`) { continue }  // verbatim.tests has these.
    found: (Root, List<Text>)? = parts(:windows, text) catch _ { none }
    expect (text, found) == (text, modeled_parts(text))
  }
}

fn refusal(text: Str) -> Text {
  parse(:windows, text).text() catch e { "{e}" }
}

test refusal {
  ""           => "the path is empty"
  `\\host`     => "a network path needs both a server and a share"
  `\\host\..`  => `".." can't be the name of a server or a share`
  `\\.\pipe\x` => "the path names a device, and not a drive or a share"
  `\\?\C:\..`  => `a verbatim path can't have the component ".."`
}
