import purepath { Dialect, NotInside, parse }
import ./samples { posix, windows }

// What `relative_to` says, in a form that fits in a table.
type Outcome = inside(Text) | escapes | outside | different_root | misread(Text)

fn outcome(dialect: Dialect, base: Str, path: Str) -> Outcome {
  below = parse(dialect, path).relative_to(parse(dialect, base)) catch NotInside(reason) {
    return match reason {
      :escapes => :escapes
      :outside => :outside
      :different_root => :different_root
      :different_dialect => panic("both were parsed in one dialect")
      :component(problem) => :misread(problem.component)
    }
  }

  :inside(below.text())
}

test outcome {
  :posix, "/data", "/data"                        => :inside(".")
  :posix, "/data/", "/data/a/../b/c"              => :inside("b/c")
  :posix, "/", "/a"                               => :inside("a")
  :posix, "/data", "/tmp/../../data/a"            => :inside("a")
  :posix, "/data", `/data/..\aux`                 => :inside(`..\aux`)
  :posix, "/data", "/data/..a"                    => :inside("..a")
  :posix, "/a/../a", "/a/../a/b"                  => :inside("b")
  :posix, "/a/../a", "/a/b"                       => :inside("b")
  :posix, ".", "a"                                => :inside("a")
  :posix, "..", "../a"                            => :inside("a")
  :posix, "/data", "/data2"                       => :outside
  :posix, "/data", "/dat"                         => :outside
  :posix, "/data", "/Data/a"                      => :outside
  :posix, "/data/a", "/data"                      => :outside
  :posix, "/data/a", "/data/b/a"                  => :outside
  :posix, "a", "../a"                             => :outside
  :posix, "..", "a"                               => :outside
  :posix, "/data", "/data/.."                     => :escapes
  :posix, "/data", "/data/a/../../data2"          => :escapes
  :posix, "/data", "/data/../data/a"              => :escapes
  :posix, "/", "/../a"                            => :escapes
  :posix, ".", "a/../.."                          => :escapes
  :posix, "..", "../../a"                         => :escapes
  :posix, "/data", "data/a"                       => :different_root
  :posix, ".", "/a"                               => :different_root
  :posix, "/data", "/data/..\0/a"                 => :misread("..\0")
  :windows, `C:\Data`, "c:/DATA/Ab"               => :inside("Ab")
  :windows, `C:\a\b`, `C:\a\B\x`                  => :inside("x")
  :windows, "C:a", `C:a\b`                        => :inside("b")
  :windows, `\\host\docs`, `\\HOST\Docs\a`        => :inside("a")
  :windows, `C:\data`, `C:\data2`                 => :outside
  :windows, `C:\é`, `C:\É\x`                      => :outside
  :windows, `C:\k`, "C:\\\u{212A}"                => :outside
  :windows, `C:\data`, `C:\data/..\a`             => :escapes
  :windows, `\\host\docs`, `\\host\docs\..\other` => :escapes
  :windows, `C:\data`, `D:\data\a`                => :different_root
  :windows, `C:\data`, `C:data\a`                 => :different_root
  :windows, `C:\data`, `\data\a`                  => :different_root
  :windows, `\\host\docs`, `\\host\docs2\a`       => :different_root
  :windows, `\\host\docs`, `\\host2\docs\a`       => :different_root
  :windows, `C:\data`, `C:\data\nul.txt`          => :misread("nul.txt")
  :windows, `C:\data`, `C:\data\.. \..\a`         => :misread(".. ")
  :windows, ".", `1:\a`                           => :misread("1:")
}

test "a flaw in the base counts, even if a parent step cancels it" {
  // A system call stops at the zero byte, so to it this base is /safe, and not /.
  base = posix("/safe\0/..")
  secret = posix("/etc/passwd")
  expect not secret.is_inside(base)
  expect secret.relative_to(base) fails :component(problem) and problem.component == "safe\0"
  expect secret.rebase(base, posix("/public")) fails :component(_)
  expect base.join_inside(secret) fails :component(_)
  expect windows(`C:\out\.. \..`).join_inside(windows(`C:\out\a`)) fails :component(_)
}

test "on Windows, a base's own parent steps aren't an escape in any case" {
  base = windows(`C:\App\..\App`)
  expect windows(each(`C:\App\..\App\x`, `c:\app\..\app\x`)).relative_to(base) == windows("x")
  expect windows(`c:\app\..\app\..\app\x`).relative_to(base) fails :escapes
}

test "paths in different dialects aren't compared" {
  expect posix("a/b").relative_to(windows("a")) fails :different_dialect
}

expect "{NotInside.outside}" == "the path is outside the base"
expect "{NotInside.different_dialect}" == "the path and the base are in different dialects"

expect posix("/data/a").is_inside(posix("/data"))
expect not posix("/data2").is_inside(posix("/data"))
expect not posix("/data/..").is_inside(posix("/data"))

// A model that walks a tree, where a place is the text of its absolute path. It returns each place
// that the walk is in, starting with the first.
fn places(start: Str, path: Str) -> List<Text> {
  var place: Text = start, visited: List<Text> = [start]
  for step in path.split('/').filter(step => step != "") {
    place = if step == ".." { place.cut_last('/').0 } else { "{place}/{step}" }
    visited.push(place)
  }

  visited
}

// This is deep enough that no relative path here reaches the top.
const deep_folder = "/1/2/3/4/5/6/7"

test "every short path gets the outcome that a walk through a tree gives" {
  (root, start) = each(("/", ""), ("./", deep_folder))
  for base in samples.texts_of(["a/", "ab/", "../"], 3) {
    for path in samples.texts_of(["a/", "ab/", "../"], 5) {
      found = outcome(:posix, root + base, root + path)
      expect (base, path, found) == (base, path, modeled_outcome(:posix, start, base, path))
    }
  }
}

test "on Windows, every short path gets that outcome too, in any case and under any root" {
  (base_root, root, start) = each(
    (`C:\`, "c:/", ""),
    (`\`, `\`, ""),
    (`\\host\docs\`, `\\HOST\Docs\`, ""),
    ("C:", "C:", deep_folder),
    (`.\`, `.\`, deep_folder),
  )
  for base in samples.texts_of(["a/", "A/", "b/", "../"], 3) {
    for path in samples.texts_of(["a/", "B/", "b/", "../"], 4) {
      found = outcome(:windows, base_root + base, root + path)
      expect (base, path, found) == (base, path, modeled_outcome(:windows, start, base, path))
    }
  }
}

// Returns what each of the containment calls says on Windows, in lower case.
fn answers(base_text: Str, path_text: Str) -> List<Text> {
  (base, path) = (windows(base_text), windows(path_text))
  below = path.relative_to(base).text() catch e { "{e}" }
  joined = base.join_inside(path).text() catch e { "{e}" }
  moved = path.rebase(base, posix("/to")).text() catch e { "{e}" }
  [below, joined, moved].map(answer => answer.lower_ascii())
}

// This needs no model, so it can't share a mistake with one.
test "on Windows, the case of a name never changes an answer" {
  root = each(`C:\`, `\\Host\Docs\`, `.\`)
  for base in samples.texts_of(["a/", "A/", "B/", "../"], 3) {
    for path in samples.texts_of(["a/", "B/", "Nul/", "../"], 4) {
      in_lower_case = answers((root + base).lower_ascii(), (root + path).lower_ascii())
      expect (base, path, answers(root + base, root + path)) == (base, path, in_lower_case)
    }
  }
}

// Returns the outcome that the walks give, for a base and a path whose steps each end in a slash.
fn modeled_outcome(dialect: Dialect, start: Str, base: Str, path: Str) -> Outcome {
  base_walk = places(start, as_compared(dialect, base))
  folder = base_walk[base_walk.size - 1]
  walk = places(start, as_compared(dialect, path))

  // A base's own steps aren't held against a path that starts with them.
  starts_with_base = as_compared(dialect, path).starts_with(as_compared(dialect, base))
  arrival = if starts_with_base { base_walk.size - 1 } else { walk.find(folder) }
  at = arrival else return :outside
  if steps_up_from(folder, walk[at..]) { return :escapes }
  if walk[at..].last() == folder { return :inside(".") }

  // The names below the base keep the case that they were written in.
  end = places(start, path)[walk.size - 1]
  :inside(end[folder.size + 1..].replace("/", if dialect is :posix { "/" } else { `\` }))
}

fn as_compared(dialect: Dialect, path: Str) -> Text {
  if dialect is :posix { path } else { path.lower_ascii() }
}

fn steps_up_from(folder: Str, walk: [Text]) -> Bool {
  any i in 1..walk.size { walk[i - 1] == folder and walk[i].size <= folder.size }
}
