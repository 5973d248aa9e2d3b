// An error's text is safe to print, though it quotes a path that isn't trusted.
import purepath { parse }
import ./samples { posix, windows }

test "a refused name can't forge the message that refuses it" {
  name = "a\u{1b}[2K\rdone"
  expect windows(`C:\out`).join_inside(posix(name)) fails error
    and "{error}" == `on Windows, "a<U+001B>[2K<U+000D>done" contains the control character 0x1b`
    and error is :component(problem)
    and problem.component == name
}

test "a parse error escapes the name in its text, and carries it exactly" {
  expect parse(:windows, "\\\\h\n\\s\\a") fails error
    and "{error}" == `"h<U+000A>" can't be the name of a server or a share`
    and error == :bad_share_name("h\n")
  expect parse(:windows, "\\\\?\\C:\\a/\u{7f}") fails error
    and "{error}" == `a verbatim path can't have the component "a/<U+007F>"`
    and error == :bad_verbatim_component("a/\u{7f}")
}

test "a root that doesn't convert is escaped in the text, and carried exactly" {
  path = windows("\\\\h\u{9b}\\s\\a")
  expect path.convert(:posix) fails error
    and "{error}" == `the other dialect has no root that means the same as \\h<U+009B>\s\`
    and error == :root(path.root)
}

test "a change of direction is escaped, and a letter past ASCII isn't" {
  expect posix("é\u{202e}txt.exe?").convert(:windows) fails error
    and "{error}" == `on Windows, "é<U+202E>txt.exe?" contains the forbidden character '?'`
}

test "a path's own text isn't escaped" {
  expect posix("/out").join_inside(posix("a\tb")).text() == "/out/a\tb"
}
