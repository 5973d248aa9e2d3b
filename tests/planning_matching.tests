// Which names a plan takes for the same one.
import purepath { Entry }
import ./samples { accepts_all, clash, file, files, posix, windows }

test "names that differ only in case are one file on Windows, and two on POSIX" {
  entries = files(["net/xt_MARK.h", "net/xt_mark.h", "É.txt", "é.txt", "straße", "STRASSE"])
  expect windows(`C:\out`).plan(entries) == [
    :accepted(windows(`C:\out\net\xt_MARK.h`)),
    clash(:same_file, 0, windows(`C:\out\net\xt_MARK.h`)),
    :accepted(windows(`C:\out\É.txt`)),
    clash(:same_file, 2, windows(`C:\out\É.txt`)),
    :accepted(windows(`C:\out\straße`)),
    :accepted(windows(`C:\out\STRASSE`)),
  ]
  expect accepts_all(posix("/out").plan(entries))
}

test "loose matching ignores case and composition on POSIX, and changes nothing on Windows" {
  entries = files(["café", "CAFE\u{301}", "cafe", "straße", "STRASSE"])
  expect posix("/out").plan(entries, is_loose: true) == [
    :accepted(posix("/out/café")),
    clash(:same_file, 0, posix("/out/café")),
    :accepted(posix("/out/cafe")),
    :accepted(posix("/out/straße")),
    clash(:same_file, 3, posix("/out/straße")),
  ]
  expect accepts_all(windows(`C:\out`).plan(entries, is_loose: each(false, true)))
}

// Returns whether two names match on Windows, and whether they do loosely on POSIX.
fn are_matched(a: Str, b: Str) -> (Bool, Bool) {
  entries = files([a, b])
  (
    not accepts_all(windows(`C:\out`).plan(entries)),
    not accepts_all(posix("/out").plan(entries, is_loose: true)),
  )
}

test are_matched {
  "k", "\u{212a}"                        => (true, true)  // The Kelvin sign.
  "σ", "ς"                               => (true, true)
  "ß", "ẞ"                               => (true, true)
  "\u{10400}", "\u{10428}"               => (true, true)
  "\u{fb01}", "FI"                       => (false, true)  // A ligature.
  "İ", "i\u{307}"                        => (false, true)
  "\u{d55c}", "\u{1112}\u{1161}\u{11ab}" => (false, true)  // A Hangul syllable.
  "a\u{301}\u{316}", "a\u{316}\u{301}"   => (false, true)
  "α\u{345}\u{301}", "α\u{301}\u{345}"   => (false, true)  // These need the first decomposition.
  "İ", "i"                               => (false, false)
  "ı", "I"                               => (false, false)
  "git", "g\u{200c}it"                   => (false, false)  // HFS+ ignores this character.
  "2", "²"                               => (false, false)
  "a", " a"                              => (false, false)
}

test "containment keeps its own rule on case" {
  entry = Entry { path: windows(`C:\É\x`), kind: :file }
  expect windows(`C:\é`).plan([entry]) == [:refused(:not_inside(:outside))]
  expect posix("/out").plan([file("/OUT/x")], is_loose: true) == [:refused(:not_inside(:outside))]
}
