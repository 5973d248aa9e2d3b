// An error's text is safe to print, though it quotes a path that isn't trusted.
import purepath {
  Clash, ConvertError, Flaw, LongName, NotInside, ParseError, Problem, Refusal, Share, parse,
}
import ./samples { posix, windows }

test "a refused name can't forge the message that refuses it" {
  name = "a\u{1b}[2K\rdone"
  expect windows(`C:\out`).join_inside(posix(name)) fails error
    and "{error}" == `on Windows, "a<U+001B>[2K<U+000D>done" contains the control character 0x1b`
    and error is :component(problem)
    and problem.component == name
}

test "a parse error escapes the name in its text, and carries it exactly" {
  expect parse(:windows, "\\\\h\n\\s\\a") fails error
    and "{error}" == `"h<U+000A>" can't be the name of a server or a share`
    and error == :bad_share_name("h\n")
  expect parse(:windows, "\\\\?\\C:\\a/\u{7f}") fails error
    and "{error}" == `a verbatim path can't have the component "a/<U+007F>"`
    and error == :bad_verbatim_component("a/\u{7f}")
}

test "a root that doesn't convert is escaped in the text, and carried exactly" {
  path = windows("\\\\h\u{9b}\\s\\a")
  expect path.convert(:posix) fails error
    and "{error}" == `the other dialect has no root that means the same as \\h<U+009B>\s\`
    and error == :root(path.root)
}

test "a change of direction is escaped, and a letter past ASCII isn't" {
  expect posix("é\u{202e}txt.exe?").convert(:windows) fails error
    and "{error}" == `on Windows, "é<U+202E>txt.exe?" contains the forbidden character '?'`
}

test "a direction mark is escaped" {
  expect posix("a\u{200e}\u{61c}?").convert(:windows) fails error
    and "{error}" == `on Windows, "a<U+200E><U+061C>?" contains the forbidden character '?'`
}

test "a path's own text isn't escaped" {
  expect posix("/out").join_inside(posix("a\tb")).text() == "/out/a\tb"
}

// A model of how a message shows one character.
fn shown(c: Char) -> Text {
  ranges = [(0x0000, 0x001F), (0x007F, 0x009F), (0x2028, 0x202E), (0x2066, 0x2069)]
  is_mark = Int(c) is 0x061C | 0x200E | 0x200F
  if not is_mark and not ranges.any(((first, last)) => first <= Int(c) <= last) { return "{c}" }
  digits = [12, 8, 4, 0].map(shift => Char("0123456789ABCDEF"[(Int(c) >> shift) & 15]))
  "<U+{Text.from_chars(digits)}>"
}

// Tries the name in each place where an error quotes one.
fn expect_quoted(name: Str) {
  quoted = name.char_list().map(shown).join("")
  problem = Problem { component: name, dialect: :posix, flaw: :separator }
  expect "{problem}" == "on POSIX, \"{quoted}\" contains a separator"
  expect "{ConvertError.component(problem)}" == "{problem}"
  expect "{NotInside.component(problem)}" == "{problem}"
  expect "{ParseError.bad_share_name(name)}"
    == "\"{quoted}\" can't be the name of a server or a share"
  expect "{ParseError.bad_verbatim_component(name)}"
    == "a verbatim path can't have the component \"{quoted}\""
  expect "{ConvertError.root(:share(Share { server: name, name }))}"
    == "the other dialect has no root that means the same as \\\\{quoted}\\{quoted}\\"
  expect "{Refusal.not_inside(:component(problem))}" == "{problem}"
  expect "{Refusal.name_too_long(LongName { name, length: 2, limit: 1 })}"
    == "the name \"{quoted}\" has length 2, and the limit is 1"

  path = posix("/" + name)
  expect "{Refusal.clash(Clash { kind: :same_file, position: 0, path: Frozen.of(path) })}"
    == "the path is the same file as entry 0, \"{path.text().char_list().map(shown).join("")}\""
}

test "every error escapes just the listed characters of any name" (name: Text) {
  expect_quoted(name)
}

test "every error escapes just the listed characters in all of Unicode" {
  plane = each(0..=16)
  chars = List.filled_by(0x10000, i => plane * 0x10000 + i).filter_map(code => Char.of(u32(code)))
  expect_quoted(Text.from_chars(chars))
}

test "a name that looks like an escape is quoted as it is" {
  expect "{ParseError.bad_share_name("<U+001B>")}" == "{ParseError.bad_share_name("\u{1b}")}"
}

// No call reports this flaw, but a caller can build it.
expect "{Flaw.forbidden_character('\u{9b}')}" == "contains the forbidden character '<U+009B>'"
