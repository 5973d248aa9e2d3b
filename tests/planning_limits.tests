// How a plan measures names and paths against its limits.
import ./samples { accepts_all, file, files, folder, long_name, long_path, posix, windows }

test "lengths count UTF-16 units on Windows and bytes on POSIX" {
  entries = files(["éééé", "\u{1f600}\u{1f600}a", "ab/cd", "AB/cde", "ab/cd/e"])
  expect windows(`C:\out`).plan(entries, longest_name: 4, longest_path: 12) == [
    :accepted(windows(`C:\out\éééé`)),
    long_name("\u{1f600}\u{1f600}a", 5, 4),
    :accepted(windows(`C:\out\ab\cd`)),
    long_path(13, 12),
    long_path(14, 12),
  ]
  expect posix("/out").plan(files(["éé", "ééé"]), longest_name: 4, longest_path: 12)
    == [:accepted(posix("/out/éé")), long_name("ééé", 6, 4)]
}

test "a stray byte's escape is measured as the character that it is" {
  stray = "\u{10fee9}"
  expect posix("/out").plan(files([stray.repeat(64), stray.repeat(63)]), longest_name: 255)
    == [long_name(stray.repeat(64), 256, 255), :accepted(posix("/out/" + stray.repeat(63)))]
}

test "a folder is measured as it was first spelled" {
  expect posix("/out").plan(files(["é/a", "e\u{301}/b"]), is_loose: true, longest_name: 2)
    == [:accepted(posix("/out/é/a")), :accepted(posix("/out/é/b"))]
  expect posix("/out").plan(files(["e\u{301}/a", "é/bc"]), is_loose: true, longest_path: 10)
    == [:accepted(posix("/out/e\u{301}/a")), long_path(11, 10)]
}

test "a name that clashes is measured as it's written" {
  entries = [file("é"), folder("ß"), file("e\u{301}"), folder("e\u{301}"), file("ẞ")]
  expect posix("/out").plan(entries, is_loose: true, longest_name: 2)[2..]
    == [long_name("e\u{301}", 3, 2), long_name("e\u{301}", 3, 2), long_name("ẞ", 3, 2)]
}

test "the path limit counts the whole text, with a verbatim prefix" {
  target = windows(`\\?\C:\out`)
  expect target.plan([file("a")]) == [:accepted(windows(`\\?\C:\out\a`))]
  expect target.plan([file("a")], longest_path: 11) == [long_path(12, 11)]
  expect target.plan([folder("."), file(".")], longest_path: 9)
    == [long_path(10, 9), :refused(:file_at_target)]
}

test "the path limit counts no separator after a target that's only a relative root" {
  expect windows(".").plan(files(["ab/c", "ab/cd"]), longest_path: 4)
    == [:accepted(windows(`ab\c`)), long_path(5, 4)]
  expect windows("C:").plan(files(["ab", "abc"]), longest_path: 4)
    == [:accepted(windows("C:ab")), long_path(5, 4)]
}

test "the limits keep their rules where a real system's differ" {
  long = "a".repeat(252)
  expect accepts_all(windows(`C:\out`).plan([folder(long)], longest_path: 259))
  expect accepts_all(windows(".").plan([file("folder/" + long)], longest_path: 259))

  chinese = "字".repeat(86)
  expect posix("/out").plan([file(chinese)], is_loose: true, longest_name: 255)
    == [long_name(chinese, 258, 255)]
}

test "the name limit is on the first long name below the target that isn't canceled" {
  expect posix("/out").plan(files(["long/../a", "b/cc/ddd"]), longest_name: 1, longest_path: 6)
    == [:accepted(posix("/out/a")), long_name("cc", 2, 1)]
}
