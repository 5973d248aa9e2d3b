// Large inputs, which have to take time in step with their size. These need no clock, since a test
// fails if it does too much work.
import purepath { Dialect, Entry, NotInside, parse }
import ./samples { accepts_all, clash, file, files, folder, posix, renamed, windows }

// Comparing the whole base after each step would take billions of comparisons here.
test "a long path that keeps coming close to a long base is still quick to check" {
  deep = "/a".repeat(100_000)
  path = posix(deep + "/c/..".repeat(100_000) + "/b/x")
  expect path.relative_to(posix(deep + "/b")) == posix("x")
}

test "a long name that nearly matches the base's is still quick to check" {
  long = "a".repeat(4_000_000)
  path = windows(long + "c" + "/x/..".repeat(500_000))
  expect path.relative_to(windows(long + "b")) fails :outside
}

// This would fail if each step went back over a name or a trail of this size.
test "a check is quick whatever is large in the base, and however the path wanders by it" {
  large = each("a".repeat(4_000_000), "a/".repeat(50_000), "../".repeat(50_000))
  (ending, expected) = each(("b", "."), ("c", "{NotInside.outside}"))
  wandering = each("/x/..".repeat(50_000), "/x".repeat(50_000) + "/..".repeat(50_000))
  dialect = each(Dialect.all)
  path = parse(dialect, "x/../" + large + ending + wandering)
  expect (path.relative_to(parse(dialect, large + "b")).text() catch e { "{e}" }) == expected
}

// The next two would fail if each entry went over the whole target.
test "a large target doesn't slow the entries that are refused" {
  long = "a".repeat(4_000_000)
  target = windows(each(`C:\` + long, `C:\` + "a/".repeat(200_000), `\\` + long + `\s`))
  path = windows(each("..", ".", "aux", "b", `\b`, `C:\b`, `D:\b`))
  entries = List.filled(50_000, Entry { path, kind: :file })
  expect target.plan(entries, longest_path: 260).all(verdict => verdict is :refused(_))
}

test "a flaw deep in the target is only looked for once" {
  target = posix("a/".repeat(200_000) + "\0")
  expect target.plan(List.filled(50_000, file("b")))
    .all(verdict => verdict is :refused(:not_inside(:component(_))))
}

test "a million files and one that's 100,000 folders deep are quick to plan" {
  set_time_limit(120s)
  million = List.filled_by(1_000_000, i => file("d{i / 1000}/f{i % 1000}"))
  deep = "a/".repeat(100_000) + "f"
  verdicts = windows(`C:\out`).plan(million + files(["D0/F0", deep]))
  expect accepts_all(verdicts[..1_000_000])
  expect verdicts[1_000_000..]
    == [clash(:same_file, 0, windows(`C:\out\d0\f0`)), :accepted(windows(`C:\out\` + deep))]
}

test "a large entry doesn't slow the short ones that meet it" {
  large = each("a/".repeat(200_000), "a".repeat(4_000_000), "a" + "\u{301}\u{316}".repeat(100_000))
  entries = [file("top/" + large)] + List.filled(50_000, folder("TOP"))
  expect accepts_all(posix("/out").plan(entries, is_loose: true))
}

// Returns "aaa…" with a capital for each bit that's set.
fn spelling(bits: Int) -> Text {
  List.filled_by(17, at => if ((bits >> at) & 1) == 1 { "A" } else { "a" }).join("")
}

// The next two would fail if every search started from 2.
test "many copies of one name are quick to number, however they're spelled" {
  is_varied = each(false, true)
  names = List.filled_by(100_000, i => spelling(if is_varied { i } else { 0 }))
  verdicts = windows(`C:\out`).plan(names.map(name => file(name)), keep_both: true)
  for i in 1..names.size {
    expect verdicts[i] == renamed(windows("C:/out/{names[i]} ({i + 1})"), 0)
  }
}

test "the numbers that are taken are only passed once, even by files that are then refused" {
  taken = [file("a")] + List.filled_by(99_998, i => file("a ({i + 2})"))
  verdicts =
    posix("/out").plan(taken + List.filled(50_000, file("a")), longest_name: 9, keep_both: true)
  expect verdicts[..taken.size].all(verdict => verdict is :accepted(_))
  expect verdicts[taken.size..] == List.filled(50_000, clash(:same_file, 0, posix("/out/a")))
}
