// Compares plans with a slow model, which is written from the rules alone.
import purepath {
  Clash, ClashKind, Entry, EntryKind, LongName, LongPath, PurePath, Renaming, Verdict,
}
import unicode
import ./drawing { Drawn, NameLimit, NumberedNameLimit, PathLimit, ShortList }
import ./samples { posix, windows }

data Rules {
  target: PurePath,
  is_loose: Bool,
  longest_name: Size?,
  longest_path: Size?,
  keep_both: Bool = false,
}

// An entry that was accepted, with its names below the target.
data Accepted { position: Size, kind: EntryKind, path: PurePath, below: List<Text> }

fn Rules.names_match(self, a: Str, b: Str) -> Bool {
  if @target.dialect is :windows { return unicode.equals_no_case(a, b) }
  if @is_loose { caseless(a) == caseless(b) } else { a == b }
}

fn caseless(name: Str) -> Text { unicode.nfd(unicode.fold_full(unicode.nfd(name))) }

fn Rules.is_same_place(self, a: [Text], b: [Text]) -> Bool {
  a.size == b.size and every i in 0..a.size { @names_match(a[i], b[i]) }
}

fn Rules.length(self, text: Str) -> Int {
  if @target.dialect is :posix { return text.size }
  text.char_list().sum(c => if Int(c) > 0xffff { 2 } else { 1 })
}

// Returns the folders that an entry is or needs.
fn folders_of(kind: EntryKind, below: [Text]) -> List<List<Text>> {
  List.filled_by(if kind is :file { below.size - 1 } else { below.size }, i => copy below[..=i])
}

fn Rules.clash_with(self, kind: EntryKind, below: [Text], other: Accepted) -> ClashKind? {
  if kind is :file and other.kind is :file and @is_same_place(below, other.below) {
    :same_file
  } else if kind is :file
      and folders_of(other.kind, other.below).any(folder => @is_same_place(folder, below)) {
    :file_on_folder
  } else if other.kind is :file
      and folders_of(kind, below).any(folder => @is_same_place(folder, other.below)) {
    :folder_on_file
  } else {
    none
  }
}

fn Rules.verdict(self, accepted: [Accepted], entry: Entry) -> Verdict {
  joined = @target.join_inside(entry.path) catch e { return :refused(:not_inside(e)) }
  written = joined.components[@target.components.size..]
  if entry.kind is :file and written.is_empty() { return :refused(:file_at_target) }

  var below = copy written
  known = accepted.flat_map(other => folders_of(other.kind, other.below))
  for i, folder in folders_of(entry.kind, written) {
    if known.first_where(other => @is_same_place(other, folder)) is some(first) {
      below[i] = first[i]
    }
  }

  path = @target.join_inside(posix("./" + below.join("/"))) catch e { panic("{e}") }
  for name in below {
    if @longest_name is some(limit) and @length(name) > limit {
      return :refused(:name_too_long(LongName { name, length: @length(name), limit }))
    }
  }

  if @longest_path is some(limit) and @length(path.text()) > limit {
    return :refused(:path_too_long(LongPath { length: @length(path.text()), limit }))
  }

  for other in accepted {
    if @clash_with(entry.kind, below, other) is some(kind) {
      return samples.clash(kind, other.position, other.path)
    }
  }

  :accepted(path)
}

fn numbered(name: Str, number: Int) -> Text {
  (stem, extension) = name.cut_last('.')
  if extension is some(rest) and stem != "" {
    "{stem} ({number}).{rest}"
  } else {
    "{name} ({number})"
  }
}

// Tries each number from 2, as if the entry had been listed with it.
fn Rules.verdict_keeping_both(self, accepted: [Accepted], entry: Entry) -> Verdict {
  usual = @verdict(accepted, entry)
  :refused(:clash(Clash { kind: :same_file, position, .. })) = usual else return usual
  joined = @target.join_inside(entry.path) catch e { panic("{e}") }
  written = joined.components[@target.components.size..]
  last = written.size - 1
  unlimited = Rules { ..self, longest_name: none, longest_path: none }
  var number = 2
  loop {
    candidate = samples.file((written[..last] + [numbered(written[last], number)]).join("/"))
    if unlimited.verdict(accepted, candidate) is :accepted(_) {
      :accepted(path) = @verdict(accepted, candidate) else return usual
      return :renamed(Renaming { path, position })
    }

    number += 1
  }
}

// The model only looks back, so this also shows that later entries never change a verdict.
fn expect_modeled(rules: Rules, entries: [Entry]) {
  var accepted = List<Accepted>(), verdicts = List<Verdict>()
  for position, entry in entries {
    verdict = if rules.keep_both {
      rules.verdict_keeping_both(accepted, entry)
    } else {
      rules.verdict(accepted, entry)
    }

    if verdict is :accepted(path) | :renamed(Renaming { path, .. }) {
      below = path.components[rules.target.components.size..]
      accepted.push(Accepted { position, kind: entry.kind, path, below })
    }

    verdicts.push(verdict)
  }

  found = rules.target.plan(
    entries, rules.is_loose, rules.longest_name, rules.longest_path, rules.keep_both,
  )
  expect (entries, found) == (entries, verdicts)
}

fn as_both_kinds(paths: [PurePath]) -> List<Entry> {
  paths.flat_map(path => EntryKind.all.map(kind => Entry { path, kind }))
}

test "every three short entries get the model's verdicts" {
  target = each(posix("/out"), windows(`C:\out`))
  keep_both = each(false, true)
  rules = Rules { target, is_loose: false, longest_name: none, longest_path: none, keep_both }
  entries = as_both_kinds(samples.paths_of(:posix, ["./"], ["a/", "A/", "b/"], 2))
  for first in entries {
    for second in entries {
      for third in entries { expect_modeled(rules, [first, second, third]) }
    }
  }
}

fn targets() -> List<PurePath> {
  on_posix = ["/", ".", "..", "/a", "é/A", "/a/../A", "/a\0/.."]
  on_windows = [".", `\`, `\a`, "C:", "C:a", `C:\`, `C:\a`, `C:\é\..\a`, `C:\nul\a?`]
  on_shares = [`\\h\s`, `\\h\é\a`, `\\?\UNC\h\s`, `\\?\C:\`, "\\\\?\\C:\\\u{1f600}"]
  on_posix.map(text => posix(text))
    + on_windows.map(text => windows(text))
    + on_shares.map(text => windows(text))
}

test "under any kind of target, every short entry gets the model's verdict" {
  target = each(targets())
  longest_path: Size? = each(none, 0, 1, 5)
  steps = ["a/", "A/", "../", "aux/", "\0/"]
  paths = samples.paths_of(:posix, ["./", "/"], steps, 3)
    + samples.paths_of(:windows, ["./", `\`, "C:", "c:/", "D:", `\\H\s\`, `\\?\C:\`], steps, 3)
  for entry in as_both_kinds(paths) {
    expect_modeled(Rules { target, is_loose: false, longest_name: none, longest_path }, [entry])
  }
}

test "any list of entries gets the model's verdicts" (
  drawn: List<Drawn>,
  longest_name: NameLimit?,
  longest_path: PathLimit?,
) {
  // Those that match differ in length. The second is the Kelvin sign.
  names = ["k", "\u{212a}", "é", "E\u{301}", "\u{10400}", "..", "."]
  entries = drawn.map(entry => entry.entry(names, most_folders: 3))
  for target in [posix("/é"), posix("."), windows(`C:\é`), windows(`\\?\C:\`)] {
    for is_loose in [false, true] {
      expect_modeled(Rules { target, is_loose, longest_name, longest_path }, entries)
      expect_modeled(Rules { target, is_loose, longest_name: none, longest_path: none }, entries)
    }
  }
}

test "any list of entries gets the model's verdicts when both files are kept" (
  drawn: ShortList,
  longest_name: NumberedNameLimit?,
  longest_path: PathLimit?,
) {
  // These often want the same numbered name, and those that match differ in length.
  names = [
    "k",
    "\u{212a}",
    "K (2)",
    "k (3)",
    "k (2) (2)",
    "é.é",
    "E\u{301}.É",
    "É (2).é",
    ".k",
    ".K (2)",
  ]
  once = drawn.map(entry => entry.entry(names, most_folders: 1))
  entries = once + once.reversed()
  for target in [posix("/é"), windows(`C:\é`)] {
    for is_loose in [false, true] {
      rules = Rules { target, is_loose, longest_name, longest_path, keep_both: true }
      expect_modeled(rules, entries)
      expect_modeled(Rules { ..rules, longest_name: none, longest_path: none }, entries)
    }
  }
}
