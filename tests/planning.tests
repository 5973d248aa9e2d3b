import purepath { Entry, Refusal }
import ./samples { file, folder, posix, windows }

test "each entry is joined inside the target, in order" {
  entries = [file("a/b"), folder("tmp/../c"), Entry { path: windows(`c:\OUT\D`), kind: :file }]
  expect windows(`C:\out`).plan(entries) == [
    :accepted(windows(`C:\out\a\b`)),
    :accepted(windows(`C:\out\c`)),
    :accepted(windows(`C:\out\D`)),
  ]
}

test "a refusal carries the error of joining inside, and reads the same" {
  target = windows(each(`C:\out`, `C:\nul\..\out`))
  entry = file(each("../x", "/x", "aux.c", "a\u{1b}"))
  expect target.join_inside(entry.path) fails reason
    and target.plan([entry]) == [:refused(:not_inside(reason))]
    and "{Refusal.not_inside(reason)}" == "{reason}"
}

test "a folder may lead to the target itself, but a file may not" {
  text = each(".", "a/..", "/out")
  expect posix("/out").plan([file(text), folder(text)])
    == [:refused(:file_at_target), :accepted(posix("/out"))]
}

test "an entry and a verdict can be printed" {
  entries = [folder("a"), file(".")]
  expect entries.map(entry => "{entry}") == ["folder a", "file ."]
  expect posix("/out").plan(entries).map(verdict => "{verdict}")
    == ["accepted: /out/a", "refused: the path is the target folder itself, so it can't be a file"]
}

expect posix("/out").plan([]).is_empty()
