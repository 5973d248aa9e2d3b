// Plans that keep both files, by numbering the later one.
import ./samples { clash, file, files, folder, long_name, long_path, posix, renamed, windows }

test "a file whose place is taken gets a number, in its own spelling, only if the caller asks" {
  entries = files(["net/xt_MARK.h", "net/xt_mark.h", "NET/XT_MARK.H"])
  first = windows(`C:\out\net\xt_MARK.h`)
  expect windows(`C:\out`).plan(entries, keep_both: true) == [
    :accepted(first),
    renamed(windows(`C:\out\net\xt_mark (2).h`), 0),
    renamed(windows(`C:\out\net\XT_MARK (3).H`), 0),
  ]
  expect windows(`C:\out`).plan(entries)
    == [:accepted(first), clash(:same_file, 0, first), clash(:same_file, 0, first)]
}

test "the number goes before the file's own extension" {
  names = ["Makefile", ".profile", ".config.json", "a.tar.gz", "v1.2/notes"]
  expect posix("/out").plan(files(names) + files(names), keep_both: true)[5..] == [
    renamed(posix("/out/Makefile (2)"), 0),
    renamed(posix("/out/.profile (2)"), 1),
    renamed(posix("/out/.config (2).json"), 2),
    renamed(posix("/out/a.tar (2).gz"), 3),
    renamed(posix("/out/v1.2/notes (2)"), 4),
  ]
}

test "each folder has its own numbers" {
  expect windows(`C:\out`).plan(files(["a/x", "b/x", "b/X", "tmp/../a/X"]), keep_both: true)[2..]
    == [renamed(windows(`C:\out\b\X (2)`), 1), renamed(windows(`C:\out\a\X (2)`), 0)]
}

test "a name that only matches loosely is only renamed with loose matching" {
  entries = files(["straße.txt", "STRASSE.txt"])
  expect posix("/out").plan(entries, is_loose: true, keep_both: true)
    == [:accepted(posix("/out/straße.txt")), renamed(posix("/out/STRASSE (2).txt"), 0)]
  expect posix("/out").plan(entries, keep_both: true)
    == [:accepted(posix("/out/straße.txt")), :accepted(posix("/out/STRASSE.txt"))]
}

test "a folder is never numbered, and the other refusals stay" {
  entries = [file("Pod/a"), folder("pod")] + files(["POD", "pod/A/x", "aux.c", "aux.c"])
  verdicts = windows(`C:\out`).plan(entries, keep_both: true)
  expect verdicts[..4] == [
    :accepted(windows(`C:\out\Pod\a`)),
    :accepted(windows(`C:\out\Pod`)),
    clash(:file_on_folder, 0, windows(`C:\out\Pod\a`)),
    clash(:folder_on_file, 0, windows(`C:\out\Pod\a`)),
  ]
  for verdict in verdicts[4..] {
    expect verdict is :refused(:not_inside(:component(problem))) and problem.flaw == :reserved_name
  }
}

test "a number isn't free if a file or a folder has it, in any spelling" {
  entries = [folder("A (3)")] + files(["A (2)", "A (5)/x", "a (04)", "a", "a", "a"])
  expect windows(`C:\out`).plan(entries, keep_both: true)[5..]
    == [renamed(windows(`C:\out\a (4)`), 4), renamed(windows(`C:\out\a (6)`), 4)]
}

test "a renamed file keeps its place from a later entry that's really called that" {
  entries = files(["a.h", "a.h", "a (2).h", "a (2).h/x", "a (3).h", "a.h"])
  expect posix("/out").plan(entries, keep_both: true)[1..] == [
    renamed(posix("/out/a (2).h"), 0),
    renamed(posix("/out/a (2) (2).h"), 1),
    clash(:folder_on_file, 1, posix("/out/a (2).h")),
    :accepted(posix("/out/a (3).h")),
    renamed(posix("/out/a (4).h"), 0),
  ]
}

test "a clash with a renamed file gives its position among all of the entries, and its new path" {
  entries = files(["../x", "a", "a", "a (2)/x", "a/y", "a (2)/z"])
  expect posix("/o").plan(entries, keep_both: true) == [
    :refused(:not_inside(:escapes)),
    :accepted(posix("/o/a")),
    renamed(posix("/o/a (2)"), 1),
    clash(:folder_on_file, 2, posix("/o/a (2)")),
    clash(:folder_on_file, 1, posix("/o/a")),
    clash(:folder_on_file, 2, posix("/o/a (2)")),
  ]
}

test "a file that its number would make too long is still refused as the same file" {
  entries = List.filled(10, file("a"))
  expected = [renamed(posix("/out/a (9)"), 0), clash(:same_file, 0, posix("/out/a"))]
  expect posix("/out").plan(entries, longest_name: 5, keep_both: true)[8..] == expected
  expect posix("/out").plan(entries, longest_path: 10, keep_both: true)[8..] == expected
}

test "a numbered name may be exactly as long as the limit" {
  entries = files(["ab", "AB"])
  expect windows(`C:\out`).plan(entries, longest_name: 5, keep_both: true)[1]
    == clash(:same_file, 0, windows(`C:\out\ab`))
  expect windows(`C:\out`).plan(entries, longest_name: 6, keep_both: true)[1]
    == renamed(windows(`C:\out\AB (2)`), 0)
}

test "a numbered path may be exactly as long as the limit, with its verbatim prefix" {
  (target, entries) = (windows(`\\?\UNC\h\s`), files(["a.txt", "A.TXT"]))
  expect target.plan(entries, longest_path: 21, keep_both: true)[1]
    == renamed(windows(`\\?\UNC\h\s\A (2).TXT`), 0)
  expect target.plan(entries, longest_path: 20, keep_both: true)[1]
    == clash(:same_file, 0, windows(`\\?\UNC\h\s\a.txt`))
}

test "a refused file leaves its number for a shorter spelling" {
  entries = files(["é", "e\u{301}", "É"])
  expect posix("/out").plan(entries, is_loose: true, longest_name: 6, keep_both: true)[1..]
    == [clash(:same_file, 0, posix("/out/é")), renamed(posix("/out/É (2)"), 0)]
}

test "a file that's too long as it's written is refused for that" {
  entries = files(["é", "e\u{301}"])
  expect posix("/out").plan(entries, is_loose: true, longest_name: 2, keep_both: true)[1]
    == long_name("e\u{301}", 3, 2)
  expect posix("/out").plan(entries, is_loose: true, longest_path: 7, keep_both: true)[1]
    == long_path(8, 7)
}
