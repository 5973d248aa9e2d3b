// How a plan's entries, verdicts and refusals read.
import purepath { Clash, ClashKind }
import ./samples { clash, file, files, folder, long_name, long_path, posix, renamed }

expect "{long_name("a\n", 2, 1)}"
  == `refused: the name "a<U+000A>" has length 2, and the limit is 1`

expect "{long_path(13, 12)}" == "refused: the path has length 13, and the limit is 12"

test "a clash escapes the earlier path in its text, and carries it exactly" {
  name = "a\u{1b}\u{200f}"
  verdicts = posix("/out").plan(files([name, name]))
  expect verdicts == [:accepted(posix("/out/{name}")), clash(:same_file, 0, posix("/out/{name}"))]
  expect verdicts[1] is :refused(refusal)
    and "{refusal}" == `the path is the same file as entry 0, "/out/a<U+001B><U+200F>"`
}

fn clash_text(kind: ClashKind) -> Text {
  "{Clash { kind, position: 7, path: Frozen.of(posix("/a")) }}"
}

test clash_text {
  :file_on_folder => `the path is a file where entry 7, "/a", has or needs a folder`
  :folder_on_file => `the path is or needs a folder where entry 7, "/a", is a file`
}

test "an entry and a verdict can be printed" {
  entries = [folder("a"), file(".")]
  expect entries.map(entry => "{entry}") == ["folder a", "file ."]
  expect posix("/out").plan(entries).map(verdict => "{verdict}")
    == ["accepted: /out/a", "refused: the path is the target folder itself, so it can't be a file"]
}

test "every clash with one entry reads the same" {
  expected = `the path is a file where entry 0, "/o/a/a/x", has or needs a folder`
  for verdict in posix("/o").plan(files(["a/a/x", "a", "a"]))[1..] {
    expect verdict is :refused(refusal) and "{refusal}" == expected
  }
}

expect "{renamed(posix("/out/a (2)"), 7)}" == "renamed: /out/a (2), because of entry 7"
