import purepath { Dialect, parse }
import ./samples

fn printed(dialect: Dialect, text: Str) -> Text { "{parse(dialect, text)}" }

test printed {
  :posix, "//a/./b/"         => "/a/b"
  :posix, "./"               => "."
  :posix, "/."               => "/"
  :posix, `C:\a`             => `C:\a`
  :windows, "c:/a/../b"      => `C:\a\..\b`
  :windows, "c:."            => "C:"
  :windows, "c:a"            => "C:a"
  :windows, "/a"             => `\a`
  :windows, "//host/docs"    => `\\host\docs\`
  :windows, "//host/docs/a/" => `\\host\docs\a`
  :windows, `.\a`            => "a"
  :windows, `.\C:\a`         => `.\C:\a`
  :windows, `.\1:a`          => `.\1:a`
  :windows, `\.\??\C:\a`     => `\.\??\C:\a`
}

test "every short, awkward path reads back as itself" {
  dialect = each(Dialect.all)
  for path in samples.awkward_paths(dialect) { expect parse(dialect, path.text()) == path }
}

test "any path reads back as itself" (dialect: Dialect, text: Text) {
  path = parse(dialect, text) catch _ { return }
  expect parse(dialect, path.text()) == path
}

fn printed_root(dialect: Dialect, text: Str) -> Text { "{parse(dialect, text).root}" }

test printed_root {
  :posix, "/a"                       => "/"
  :posix, "a"                        => ""
  :windows, "c:/a"                   => `C:\`
  :windows, `\\?\C:\a`               => `C:\`
  :windows, "c:a"                    => "C:"
  :windows, `\a`                     => `\`
  :windows, "a"                      => ""
  :windows, "//nas/builds/app"       => `\\nas\builds\`
  :windows, `\\?\UNC\nas\builds\app` => `\\nas\builds\`
  :windows, "\\\\h\u{9b}\\s\\a"      => "\\\\h\u{9b}\\s\\"
}

test "every short, plain path starts with its root's text, which reads back as that root" {
  dialect = each(Dialect.all)
  for path in samples.awkward_paths(dialect) {
    root = "{path.root}"
    expect path.text().starts_with(root)
    expect parse(dialect, root + "a") returns read_back
      and read_back.root == path.root
      and read_back.components == ["a"]
    if path.root is :share(share) { expect "{share}" == root }
  }
}
