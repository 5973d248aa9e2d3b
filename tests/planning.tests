import purepath { Clash, ClashKind, Entry, PurePath, Refusal, Verdict }
import ./samples { clash, file, files, folder, long_name, long_path, posix, windows }

fn accepts_all(verdicts: [Verdict]) -> Bool { verdicts.all(verdict => verdict is :accepted(_)) }

test "each entry is joined inside the target, in order" {
  entries = [file("a/b"), folder("tmp/../c"), Entry { path: windows(`c:\OUT\D`), kind: :file }]
  expect windows(`C:\out`).plan(entries) == [
    :accepted(windows(`C:\out\a\b`)),
    :accepted(windows(`C:\out\c`)),
    :accepted(windows(`C:\out\D`)),
  ]
}

test "a refusal carries the error of joining inside, and reads the same" {
  target = windows(each(`C:\out`, `C:\nul\..\out`))
  entry = file(each("../x", "/x", "aux.c", "a\u{1b}"))
  expect target.join_inside(entry.path) fails reason
    and target.plan([entry]) == [:refused(:not_inside(reason))]
    and "{Refusal.not_inside(reason)}" == "{reason}"
}

// Returns where a file goes in a Windows folder, or why it can't, once a plan has agreed.
fn joined_and_planned(folder: Str, path: PurePath) -> Text {
  verdicts = windows(folder).plan([Entry { path, kind: :file }])
  joined = windows(folder).join_inside(path) catch reason {
    expect verdicts == [:refused(:not_inside(reason))]
    return "{reason}"
  }

  expect verdicts == [:accepted(joined)]
  joined.text()
}

test joined_and_planned {
  `C:\nul\..\out`, windows("aux")        => `on Windows, "nul" is reserved for a device`
  `C:\nul\..\out`, windows(`C:\out\aux`) => `on Windows, "aux" is reserved for a device`
  `C:\nul\..\out`, posix("aux")          => `on Windows, "aux" is reserved for a device`
  `C:\nul\..\out`, windows(`..\aux`)     => "the path escapes from the base by a parent step"
  `C:\nul\..\out`, posix("../aux")       => `on Windows, "aux" is reserved for a device`
  "C:out", windows("c:b")                => `C:out\b`
  "C:out", windows(`\out\b`)             => "the path and the base have different roots"
  "C:out", windows(`C:\out\b`)           => "the path and the base have different roots"
}

test "a folder may lead to the target itself, but a file may not" {
  text = each(".", "a/..", "/out")
  expect posix("/out").plan([file(text), folder(text)])
    == [:refused(:file_at_target), :accepted(posix("/out"))]
}

test "names that differ only in case are one file on Windows, and two on POSIX" {
  entries = files(["net/xt_MARK.h", "net/xt_mark.h", "É.txt", "é.txt", "straße", "STRASSE"])
  expect windows(`C:\out`).plan(entries) == [
    :accepted(windows(`C:\out\net\xt_MARK.h`)),
    clash(:same_file, 0, windows(`C:\out\net\xt_MARK.h`)),
    :accepted(windows(`C:\out\É.txt`)),
    clash(:same_file, 2, windows(`C:\out\É.txt`)),
    :accepted(windows(`C:\out\straße`)),
    :accepted(windows(`C:\out\STRASSE`)),
  ]
  expect accepts_all(posix("/out").plan(entries))
}

test "loose matching ignores case and composition on POSIX, and changes nothing on Windows" {
  entries = files(["café", "CAFE\u{301}", "cafe", "straße", "STRASSE"])
  expect posix("/out").plan(entries, is_loose: true) == [
    :accepted(posix("/out/café")),
    clash(:same_file, 0, posix("/out/café")),
    :accepted(posix("/out/cafe")),
    :accepted(posix("/out/straße")),
    clash(:same_file, 3, posix("/out/straße")),
  ]
  expect accepts_all(windows(`C:\out`).plan(entries, is_loose: each(false, true)))
}

// Returns whether two names match on Windows, and whether they do loosely on POSIX.
fn are_matched(a: Str, b: Str) -> (Bool, Bool) {
  entries = files([a, b])
  (
    not accepts_all(windows(`C:\out`).plan(entries)),
    not accepts_all(posix("/out").plan(entries, is_loose: true)),
  )
}

test are_matched {
  "k", "\u{212a}"                        => (true, true)  // The Kelvin sign.
  "σ", "ς"                               => (true, true)
  "ß", "ẞ"                               => (true, true)
  "\u{10400}", "\u{10428}"               => (true, true)
  "\u{fb01}", "FI"                       => (false, true)  // A ligature.
  "İ", "i\u{307}"                        => (false, true)
  "\u{d55c}", "\u{1112}\u{1161}\u{11ab}" => (false, true)  // A Hangul syllable.
  "a\u{301}\u{316}", "a\u{316}\u{301}"   => (false, true)
  "α\u{345}\u{301}", "α\u{301}\u{345}"   => (false, true)  // These need the first decomposition.
  "İ", "i"                               => (false, false)
  "ı", "I"                               => (false, false)
  "git", "g\u{200c}it"                   => (false, false)  // HFS+ ignores this character.
  "2", "²"                               => (false, false)
  "a", " a"                              => (false, false)
}

test "a folder keeps its first spelling, and never shares its place with a file" {
  entries = [
    file("Pod/a"),
    folder("pod"),
    file("pod/b"),
    file("POD"),
    file("pod/A/x"),
    folder("pod/B"),
  ]
  expect windows(`C:\out`).plan(entries) == [
    :accepted(windows(`C:\out\Pod\a`)),
    :accepted(windows(`C:\out\Pod`)),
    :accepted(windows(`C:\out\Pod\b`)),
    clash(:file_on_folder, 0, windows(`C:\out\Pod\a`)),
    clash(:folder_on_file, 0, windows(`C:\out\Pod\a`)),
    clash(:folder_on_file, 2, windows(`C:\out\Pod\b`)),
  ]
}

test "neither a refused entry nor a canceled name needs a folder" {
  rooted = Entry { path: windows(`c:\OUT\B`), kind: :file }
  entries =
    files(["Doc/aux.c", "../x", "doc", "tmp/../b", "tmp"]) + [rooted, file("."), folder(".")]
  verdicts = windows(`C:\out`).plan(entries)
  expect verdicts[0] is :refused(refusal)
    and refusal is :not_inside(:component(_))
    and "{refusal}" == `on Windows, "aux.c" is reserved for a device`
  expect verdicts[1..] == [
    :refused(:not_inside(:escapes)),
    :accepted(windows(`C:\out\doc`)),
    :accepted(windows(`C:\out\b`)),
    :accepted(windows(`C:\out\tmp`)),
    clash(:same_file, 3, windows(`C:\out\b`)),
    :refused(:file_at_target),
    :accepted(windows(`C:\out`)),
  ]
}

test "containment keeps its own rule on case" {
  entry = Entry { path: windows(`C:\É\x`), kind: :file }
  expect windows(`C:\é`).plan([entry]) == [:refused(:not_inside(:outside))]
  expect posix("/out").plan([file("/OUT/x")], is_loose: true) == [:refused(:not_inside(:outside))]
}

test "lengths count UTF-16 units on Windows and bytes on POSIX" {
  entries = files(["éééé", "\u{1f600}\u{1f600}a", "ab/cd", "AB/cde", "ab/cd/e"])
  expect windows(`C:\out`).plan(entries, longest_name: 4, longest_path: 12) == [
    :accepted(windows(`C:\out\éééé`)),
    long_name("\u{1f600}\u{1f600}a", 5, 4),
    :accepted(windows(`C:\out\ab\cd`)),
    long_path(13, 12),
    long_path(14, 12),
  ]
  expect posix("/out").plan(files(["éé", "ééé"]), longest_name: 4, longest_path: 12)
    == [:accepted(posix("/out/éé")), long_name("ééé", 6, 4)]
}

test "a stray byte's escape is measured and converted as the character that it is" {
  stray = "\u{10fee9}"
  expect posix("/out").plan(files([stray.repeat(64), stray.repeat(63)]), longest_name: 255)
    == [long_name(stray.repeat(64), 256, 255), :accepted(posix("/out/" + stray.repeat(63)))]
  expect posix("caf" + stray).convert(:windows).components == ["caf" + stray]
}

test "a folder is measured as it was first spelled" {
  expect posix("/out").plan(files(["é/a", "e\u{301}/b"]), is_loose: true, longest_name: 2)
    == [:accepted(posix("/out/é/a")), :accepted(posix("/out/é/b"))]
  expect posix("/out").plan(files(["e\u{301}/a", "é/bc"]), is_loose: true, longest_path: 10)
    == [:accepted(posix("/out/e\u{301}/a")), long_path(11, 10)]
}

test "a name that clashes is measured as it's written" {
  entries = [file("é"), folder("ß"), file("e\u{301}"), folder("e\u{301}"), file("ẞ")]
  expect posix("/out").plan(entries, is_loose: true, longest_name: 2)[2..]
    == [long_name("e\u{301}", 3, 2), long_name("e\u{301}", 3, 2), long_name("ẞ", 3, 2)]
}

test "the path limit counts the whole text, with a verbatim prefix" {
  target = windows(`\\?\C:\out`)
  expect target.plan([file("a")]) == [:accepted(windows(`\\?\C:\out\a`))]
  expect target.plan([file("a")], longest_path: 11) == [long_path(12, 11)]
  expect target.plan([folder("."), file(".")], longest_path: 9)
    == [long_path(10, 9), :refused(:file_at_target)]
}

test "the path limit counts no separator after a target that's only a relative root" {
  expect windows(".").plan(files(["ab/c", "ab/cd"]), longest_path: 4)
    == [:accepted(windows(`ab\c`)), long_path(5, 4)]
  expect windows("C:").plan(files(["ab", "abc"]), longest_path: 4)
    == [:accepted(windows("C:ab")), long_path(5, 4)]
}

test "the limits keep their rules where a real system's differ" {
  long = "a".repeat(252)
  expect accepts_all(windows(`C:\out`).plan([folder(long)], longest_path: 259))
  expect accepts_all(windows(".").plan([file("folder/" + long)], longest_path: 259))

  chinese = "字".repeat(86)
  expect posix("/out").plan([file(chinese)], is_loose: true, longest_name: 255)
    == [long_name(chinese, 258, 255)]
}

test "the name limit is on the first long name below the target that isn't canceled" {
  expect posix("/out").plan(files(["long/../a", "b/cc/ddd"]), longest_name: 1, longest_path: 6)
    == [:accepted(posix("/out/a")), long_name("cc", 2, 1)]
}

expect "{long_name("a\n", 2, 1)}"
  == `refused: the name "a<U+000A>" has length 2, and the limit is 1`

expect "{long_path(13, 12)}" == "refused: the path has length 13, and the limit is 12"

test "a clash escapes the earlier path in its text, and carries it exactly" {
  name = "a\u{1b}\u{200f}"
  verdicts = posix("/out").plan(files([name, name]))
  expect verdicts == [:accepted(posix("/out/{name}")), clash(:same_file, 0, posix("/out/{name}"))]
  expect verdicts[1] is :refused(refusal)
    and "{refusal}" == `the path is the same file as entry 0, "/out/a<U+001B><U+200F>"`
}

fn clash_text(kind: ClashKind) -> Text {
  "{Clash { kind, position: 7, path: Frozen.of(posix("/a")) }}"
}

test clash_text {
  :file_on_folder => `the path is a file where entry 7, "/a", has or needs a folder`
  :folder_on_file => `the path is or needs a folder where entry 7, "/a", is a file`
}

test "an entry and a verdict can be printed" {
  entries = [folder("a"), file(".")]
  expect entries.map(entry => "{entry}") == ["folder a", "file ."]
  expect posix("/out").plan(entries).map(verdict => "{verdict}")
    == ["accepted: /out/a", "refused: the path is the target folder itself, so it can't be a file"]
}

expect posix("/out").plan([]).is_empty()

// Each of these would pass a test's limit on work if an entry went over the whole target.
test "a large target doesn't slow the entries that are refused" {
  long = "a".repeat(4_000_000)
  target = windows(each(`C:\` + long, `C:\` + "a/".repeat(200_000), `\\` + long + `\s`))
  path = windows(each("..", ".", "aux", "b", `\b`, `C:\b`, `D:\b`))
  entries = List.filled(50_000, Entry { path, kind: :file })
  expect target.plan(entries, longest_path: 260).all(verdict => verdict is :refused(_))
}

test "a flaw deep in the target is only looked for once" {
  target = posix("a/".repeat(200_000) + "\0")
  expect target.plan(List.filled(50_000, file("b")))
    .all(verdict => verdict is :refused(:not_inside(:component(_))))
}

test "a million files and one that's 100,000 folders deep are quick to plan" {
  set_time_limit(120s)
  million = List.filled_by(1_000_000, i => file("d{i / 1000}/f{i % 1000}"))
  deep = "a/".repeat(100_000) + "f"
  verdicts = windows(`C:\out`).plan(million + files(["D0/F0", deep]))
  expect accepts_all(verdicts[..1_000_000])
  expect verdicts[1_000_000..]
    == [clash(:same_file, 0, windows(`C:\out\d0\f0`)), :accepted(windows(`C:\out\` + deep))]
}

test "a large entry doesn't slow the short ones that meet it" {
  large = each("a/".repeat(200_000), "a".repeat(4_000_000), "a" + "\u{301}\u{316}".repeat(100_000))
  entries = [file("top/" + large)] + List.filled(50_000, folder("TOP"))
  expect accepts_all(posix("/out").plan(entries, is_loose: true))
}

test "every clash with one entry reads the same" {
  expected = `the path is a file where entry 0, "/o/a/a/x", has or needs a folder`
  for verdict in posix("/o").plan(files(["a/a/x", "a", "a"]))[1..] {
    expect verdict is :refused(refusal) and "{refusal}" == expected
  }
}
