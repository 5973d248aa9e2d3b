import system { FakeLog, FakeStdout }

test "only the safe entries are copied" {
  var stdout = FakeStdout.new()
  code = with Console = edit stdout, Log = FakeLog.new() { main() }
  expect code == 0
  expect stdout.out.utf8_lossy().lines() == [
    `copy ./src/main.c to \\nas\builds\app\src\main.c`,
    `copy doc/../README to \\nas\builds\app\README`,
    "skip ../app2/run: the path escapes from the base by a parent step",
    "skip /etc/passwd: the path and the base have different roots",
    `skip src/aux.c: on Windows, "aux.c" is reserved for a device`,
    `skip ..\evil: on Windows, "..\evil" contains a separator`,
    `skip why?: on Windows, "why?" contains the forbidden character '?'`,
  ]
}

test "an entry can't forge the line that reports it" {
  folder = parse(:windows, `C:\out`)
  expect plan(folder, "a\rb")
    == "skip a\u{fffd}b: on Windows, \"a<U+000D>b\" contains the control character 0x0d"
  expect plan(folder, "a\u{202e}b") == "copy a\u{fffd}b to C:\\out\\a\u{fffd}b"
}
