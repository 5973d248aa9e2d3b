// Where a plan puts each entry, and which entries clash.
import purepath { Entry, PurePath, Refusal }
import ./samples { clash, file, files, folder, posix, windows }

test "each entry is joined inside the target, in order" {
  entries = [file("a/b"), folder("tmp/../c"), Entry { path: windows(`c:\OUT\D`), kind: :file }]
  expect windows(`C:\out`).plan(entries) == [
    :accepted(windows(`C:\out\a\b`)),
    :accepted(windows(`C:\out\c`)),
    :accepted(windows(`C:\out\D`)),
  ]
}

test "a refusal carries the error of joining inside, and reads the same" {
  target = windows(each(`C:\out`, `C:\nul\..\out`))
  entry = file(each("../x", "/x", "aux.c", "a\u{1b}"))
  expect target.join_inside(entry.path) fails reason
    and target.plan([entry]) == [:refused(:not_inside(reason))]
    and "{Refusal.not_inside(reason)}" == "{reason}"
}

// Returns where a file goes in a Windows folder, or why it can't, once a plan has agreed.
fn joined_and_planned(folder: Str, path: PurePath) -> Text {
  verdicts = windows(folder).plan([Entry { path, kind: :file }])
  joined = windows(folder).join_inside(path) catch reason {
    expect verdicts == [:refused(:not_inside(reason))]
    return "{reason}"
  }

  expect verdicts == [:accepted(joined)]
  joined.text()
}

test joined_and_planned {
  `C:\nul\..\out`, windows("aux")        => `on Windows, "nul" is reserved for a device`
  `C:\nul\..\out`, windows(`C:\out\aux`) => `on Windows, "aux" is reserved for a device`
  `C:\nul\..\out`, posix("aux")          => `on Windows, "aux" is reserved for a device`
  `C:\nul\..\out`, windows(`..\aux`)     => "the path escapes from the base by a parent step"
  `C:\nul\..\out`, posix("../aux")       => `on Windows, "aux" is reserved for a device`
  "C:out", windows("c:b")                => `C:out\b`
  "C:out", windows(`\out\b`)             => "the path and the base have different roots"
  "C:out", windows(`C:\out\b`)           => "the path and the base have different roots"
}

test "a folder may lead to the target itself, but a file may not" {
  text = each(".", "a/..", "/out")
  expect posix("/out").plan([file(text), folder(text)])
    == [:refused(:file_at_target), :accepted(posix("/out"))]
}

test "a folder keeps its first spelling, and never shares its place with a file" {
  entries = [
    file("Pod/a"),
    folder("pod"),
    file("pod/b"),
    file("POD"),
    file("pod/A/x"),
    folder("pod/B"),
  ]
  expect windows(`C:\out`).plan(entries) == [
    :accepted(windows(`C:\out\Pod\a`)),
    :accepted(windows(`C:\out\Pod`)),
    :accepted(windows(`C:\out\Pod\b`)),
    clash(:file_on_folder, 0, windows(`C:\out\Pod\a`)),
    clash(:folder_on_file, 0, windows(`C:\out\Pod\a`)),
    clash(:folder_on_file, 2, windows(`C:\out\Pod\b`)),
  ]
}

test "neither a refused entry nor a canceled name needs a folder" {
  rooted = Entry { path: windows(`c:\OUT\B`), kind: :file }
  entries =
    files(["Doc/aux.c", "../x", "doc", "tmp/../b", "tmp"]) + [rooted, file("."), folder(".")]
  verdicts = windows(`C:\out`).plan(entries)
  expect verdicts[0] is :refused(refusal)
    and refusal is :not_inside(:component(_))
    and "{refusal}" == `on Windows, "aux.c" is reserved for a device`
  expect verdicts[1..] == [
    :refused(:not_inside(:escapes)),
    :accepted(windows(`C:\out\doc`)),
    :accepted(windows(`C:\out\b`)),
    :accepted(windows(`C:\out\tmp`)),
    clash(:same_file, 3, windows(`C:\out\b`)),
    :refused(:file_at_target),
    :accepted(windows(`C:\out`)),
  ]
}

expect posix("/out").plan([]).is_empty()
