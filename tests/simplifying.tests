import purepath { Dialect, parse }
import ./samples

fn simplified(dialect: Dialect, text: Str) -> Text { parse(dialect, text).simplify().text() }

test simplified {
  :posix, "/a/./b/../c"               => "/a/c"
  :posix, "/../../a"                  => "/a"
  :posix, "a/.."                      => "."
  :posix, "a/../../b"                 => "../b"
  :posix, "../../a/.."                => "../.."
  :posix, "a/.../.."                  => "a"
  :posix, `a\b/..`                    => "."
  :windows, `a\b/..`                  => "a"
  :windows, `C:\..\a`                 => `C:\a`
  :windows, `C:a\..\..\b`             => `C:..\b`
  :windows, `\..\a`                   => `\a`
  :windows, `\\host\docs\..\..\other` => `\\host\docs\other`
  :windows, `a\..\C:\b`               => `.\C:\b`
  :windows, `\a\..\??\C:\b`           => `\.\??\C:\b`
}

test "a simplified path keeps its root when it's read back, and is as simple as it gets" {
  dialect = each(Dialect.all)
  for path in samples.awkward_paths(dialect) {
    simple = path.simplify()
    expect simple.root == path.root and simple.simplify() == simple
    expect parse(dialect, simple.text()) == simple
  }
}
