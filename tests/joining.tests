import purepath { Dialect, parse }
import ./samples { posix, windows }

fn joined(dialect: Dialect, base: Str, other: Str) -> Text {
  parse(dialect, base).join(parse(dialect, other)).text()
}

test joined {
  :posix, "/a", "b/c"               => "/a/b/c"
  :posix, "/", "b"                  => "/b"
  :posix, ".", "b"                  => "b"
  :posix, "a", "."                  => "a"
  :posix, "a", "../b"               => "a/../b"
  :posix, "a", "/b"                 => "/b"
  :windows, `C:\a`, "b"             => `C:\a\b`
  :windows, "C:", "b"               => "C:b"
  :windows, `\`, "b"                => `\b`
  :windows, `\\host\docs`, "b"      => `\\host\docs\b`
  :windows, `C:\a`, `\b`            => `C:\b`
  :windows, "C:a", `\b`             => `C:\b`
  :windows, "a", `\b`               => `\b`
  :windows, `\a`, `\b`              => `\b`
  :windows, `\\host\docs\a`, `\b`   => `\\host\docs\b`
  :windows, `C:\a`, "c:b"           => `C:\a\b`
  :windows, "C:a", "C:b"            => `C:a\b`
  :windows, `C:\a`, "D:b"           => "D:b"
  :windows, "a", "C:b"              => "C:b"
  :windows, `\\host\docs\a`, "C:b"  => "C:b"
  :windows, `C:\a`, `C:\b`          => `C:\b`
  :windows, `C:\a`, `\\host\docs\b` => `\\host\docs\b`
  :windows, `\`, `??\C:\b`          => `\.\??\C:\b`
}

test "a path in another dialect is converted before it's joined" {
  expect windows(`C:\a`).join(posix("b/c")) == windows(`C:\a\b\c`)
  expect windows(`C:\a`).join(posix(`..\b`)) fails :component(_)
  expect posix("/a").join(windows(`C:\b`)) fails :root(:drive('C'))
}
