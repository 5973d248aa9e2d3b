import system { FakeLog, FakeStdout }

test "only the safe entries are copied" {
  var stdout = FakeStdout.new()
  code = with Console = edit stdout, Log = FakeLog.new() { main() }
  expect code == 0
  expect stdout.out.utf8_lossy().lines() == [
    `copy ./src/main.c to \\nas\builds\app\src\main.c`,
    `copy doc/../README to \\nas\builds\app\README`,
    "skip ../app2/run: the path escapes from the base by a parent step",
    "skip /etc/passwd: the path and the base have different roots",
    `skip src/aux.c: on Windows, "aux.c" is reserved for a device`,
    `skip ..\evil: on Windows, "..\evil" contains a separator`,
    `skip why?: on Windows, "why?" contains the forbidden character '?'`,
    `copy SRC/lib/ to \\nas\builds\app\src\lib`,
    `skip src/Main.c: the path is the same file as entry 0, "\\nas\builds\app\src\main.c"`,
    `skip readme/index.html: the path is or needs a folder where entry 1, `
      + `"\\nas\builds\app\README", is a file`,
  ]
}

test "an entry can't forge the line that reports it" {
  folder = parse(:windows, `C:\out`)
  expect report(folder, ["a\rb", "a\u{202e}b", "A\u{202e}b"]) == [
    "skip a\u{fffd}b: on Windows, \"a<U+000D>b\" contains the control character 0x0d",
    "copy a\u{fffd}b to C:\\out\\a\u{fffd}b",
    "skip A\u{fffd}b: the path is the same file as entry 1, \"C:\\out\\a<U+202E>b\"",
  ]
}

test "a name that doesn't parse is skipped, and the rest are planned" {
  expect report(parse(:windows, `C:\out`), ["", "a"])
    == ["skip : the path is empty", `copy a to C:\out\a`]
}
