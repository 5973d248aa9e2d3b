import purepath { Dialect, Root, Share, parse }

fn parts(dialect: Dialect, text: Str) -> (Root, List<Text>) {
  path = parse(dialect, text)
  (path.root, path.components)
}

fn share(server: Str, name: Str) -> Root { :share(Share { server, name }) }

test parts {
  :posix, "/"                      => (:slash, [])
  :posix, "."                      => (:relative, [])
  :posix, "/usr/lib"               => (:slash, ["usr", "lib"])
  :posix, "//usr///lib/"           => (:slash, ["usr", "lib"])
  :posix, "./a/./../é"             => (:relative, ["a", "..", "é"])
  :posix, `C:\a`                   => (:relative, [`C:\a`])
  :posix, `\\host\docs`            => (:relative, [`\\host\docs`])
  :windows, `a\b/c`                => (:relative, ["a", "b", "c"])
  :windows, `\`                    => (:current_drive, [])
  :windows, "/a"                   => (:current_drive, ["a"])
  :windows, "C:"                   => (:drive_relative('C'), [])
  :windows, `z:..\a`               => (:drive_relative('Z'), ["..", "a"])
  :windows, `C:\`                  => (:drive('C'), [])
  :windows, `c:/a\\b\.\`           => (:drive('C'), ["a", "b"])
  :windows, `.\C:\a`               => (:relative, ["C:", "a"])
  :windows, `1:\a`                 => (:relative, ["1:", "a"])
  :windows, `é:\a`                 => (:relative, ["é:", "a"])
  :windows, `CD:\a`                => (:relative, ["CD:", "a"])
  :windows, `\\host\docs`          => (share("host", "docs"), [])
  :windows, `\\host\C$\`           => (share("host", "C$"), [])
  :windows, `//10.0.0.1/my docs\a` => (share("10.0.0.1", "my docs"), ["a"])
  :windows, `\/host/docs/..`       => (share("host", "docs"), [".."])
}

fn is_absolute(dialect: Dialect, text: Str) -> Bool { parse(dialect, text).is_absolute() }

test is_absolute {
  :posix, "/a"            => true
  :posix, "a"             => false
  :posix, `C:\a`          => false
  :windows, `C:\a`        => true
  :windows, `\\host\docs` => true
  :windows, "C:a"         => false
  :windows, `\a`          => false
  :windows, "/a"          => false
  :windows, "a"           => false
}

test "an empty text isn't a path" { expect parse(each(Dialect.all), "") fails :empty }

test "a network path needs a server and a share" {
  text = each(`\\`, `\\host`, `\\host\`, `\\host\\docs`, `\\\docs\a`, "//host")
  expect parse(:windows, text) fails :incomplete_share
}

test "a server or a share can't be a step, or have a forbidden character" {
  expect parse(:windows, `\\host\..\a`) fails :bad_share_name("..")
  expect parse(:windows, `\\host\.\a`) fails :bad_share_name(".")
  expect parse(:windows, `\\.. \docs`) fails :bad_share_name(".. ")
  expect parse(:windows, `\\host\C:\a`) fails :bad_share_name("C:")
}

test "a device path is refused" {
  text = each(`\\.\pipe\x`, `\\.\C:\..\D:\a`, "//./COM1", "//?/C:/a", `\??\C:\a`, `\\.`)
  expect parse(:windows, text) fails :device_path
}
