// Parses, joins, simplifies and converts POSIX and Windows paths, checks that one stays under a
// folder, and plans where a list of them goes. It works on text alone, so it gives the same answers
// on any machine.

pub module

part bases
part clashes
part containment
part converting
part flaws
part invariants
part joining
part lengths
part planner
part planning
part renaming
part rulings
part targets
part verdicts
part proofs/longer_paths
part proofs/renamed_files
part proofs/round_trip
part proofs/safe_plans

// Paths come from outside, so no text may cause a panic.
must not panic

import ./escaping
import ./matching { Matching, key_of, survives_numbering }
import ./names { is_flawless }
import ./numbering
import ./places { Overlap, Places }
import ./roots
import ./spellings { components_in, is_one_component }
import ./steps
import ./verbatim
import ./walks { are_alike, climbs_out, destination, is_simple }

pub type Dialect = names.Dialect
pub type DriveLetter = roots.DriveLetter
pub type Flaw = names.Flaw
pub type ParseError = roots.ParseError
pub type Root = roots.Root
pub type Share = roots.Share

// A component is a name, or ".." for a step to the parent. It's never empty or ".", and never has a
// separator in it.
pub type PurePath {
  pub readonly dialect: Dialect,
  pub readonly root: Root,
  pub readonly components: List<Text>,
  pub readonly is_verbatim: Bool = false,  // It's written with the \\?\ of a long Windows path.
}
  claim every component in @components { is_one_component(@dialect, component) }
  claim roots.belongs_to(@dialect, @root)

  // Windows neither resolves a verbatim path against a current folder, nor follows its parent
  // steps.
  claim if @is_verbatim { @root is :drive(_) | :share(_) and not @components.has("..") }

// This compares spellings, so a/../b isn't b, and C:\a isn't C:\A.
PurePath is Equal

// Reads a path. It drops "." steps and repeated or trailing separators, and keeps parent steps.
pub fn parse(dialect: Dialect, text: Str) -> PurePath fails ParseError {
  claim if succeeds { result.dialect == dialect }
  claim if dialect is :posix and text != "" {
    succeeds
      and result.root == (if text.starts_with("/") { Root.slash } else { :relative })
      and result.components == components_in(:posix, text)
  }

  if dialect is :windows and verbatim.to_plain(text) is some(plain) {
    return PurePath { ..parse_plain(dialect, plain), is_verbatim: true }
  }

  parse_plain(dialect, text)
}

fn parse_plain(dialect: Dialect, text: Str) -> PurePath fails ParseError {
  claim if succeeds and result.root is :drive(_) | :share(_) {
    every component in result.components { components_in(dialect, text).has(component) }
  }

  (root, rest) = roots.split_root(dialect, text)
  proof if root is :drive(_) | :share(_) and rest != "" {
    spellings.splits_at(dialect, text, text.size - rest.size - 1)
  }

  PurePath { dialect, root, components: split_components(dialect, rest) }
}

fn split_components(dialect: Dialect, text: Str) -> List<Text> {
  claim result == components_in(dialect, text)

  var components = List<Text>(), rest = text
  loop {
    invariant components + components_in(dialect, rest) == components_in(dialect, text)
    decreases rest.size

    (part, after) = rest.cut_in(names.separators(dialect))
    prove every byte in part.bytes { not spellings.is_separator(dialect, byte) }
    proof if after is not none { spellings.splits_at(dialect, rest, part.size) }
    if part is not "" | "." { components.push(part) }
    rest = after else return components
  }
}

// Whether the path leads to the same place whatever the current drive and folder are. On Windows,
// neither \a nor C:a does.
pub fn PurePath.is_absolute(self) -> Bool {
  claim result == (@root is not :relative | :drive_relative(_) | :current_drive)
  claim if @is_verbatim { result }

  @root.is_absolute()
}

PurePath is Shown {
  // Writes the path in its own dialect, so that it reads back as the same path.
  fn text(self) -> Text {
    claim result == spelling_of(self)

    prefix = if @is_verbatim { verbatim.prefix(@root) } else { @root.text() }
    first = @components.first() else return if @root is :relative { "." } else { prefix }
    joined = @components.join(names.usual_separator(@dialect))
    if @dialect is :windows and roots.would_absorb(@root, first) { return prefix + `.\` + joined }
    prefix + joined
  }
}

// Callers hand the text to a system, so this carries the other claims over to what that's given. In
// particular, no name turns into a root, and no two paths print alike.
pub proof fn reads_back(path: PurePath) {
  claim parse(path.dialect, path.text()) == path

  if path.is_verbatim {
    verbatim_reads_back(path, path.text())
  } else {
    plain_reads_back(path, path.text())
  }
}

// Cancels each parent step against the name before it. Steps above the start of a relative path are
// kept, and those above a root are dropped. If a canceled name is a symbolic link, POSIX would have
// gone somewhere else.
pub fn PurePath.simplify(self) -> PurePath {
  claim result.dialect == @dialect and result.root == @root and is_simple(result.components)
  claim if roots.is_top(@root) { not result.components.has("..") }
  claim result.components == steps.resolved(@components, roots.is_top(@root))
  claim result.is_verbatim == @is_verbatim

  // It leads to the same place, whatever the current folder is.
  claim every start: [Text] {
    if can_start_in(@root, start) {
      destination(start, result.components) == destination(start, @components)
    }
  } by {
    steps.resolving_keeps_destination(start, @components, roots.is_top(@root))
  }

  PurePath { ..self, components: steps.resolve(@components, roots.is_top(@root)) }
}

// Whether a path with this root could start in the folder, which is given by its names from the
// top.
spec fn can_start_in(root: Root, folder: [Text]) -> Bool {
  root is :relative | :drive_relative(_) or folder.size == 0
}

spec fn spelling_of(path: PurePath) -> [u8] {
  start = if path.is_verbatim {
    verbatim.spelling_of(path.root)
  } else {
    roots.spelling_of(path.root)
  }

  start + after_root(path)
}

spec fn after_root(path: PurePath) -> [u8] {
  joined = path.components.join([spellings.usual_separator(path.dialect)])
  match (path.dialect, path.root, path.components.first()) {
    (_, :relative, none) => "."
    (:windows, :relative, some(first)) if first.has(':') => `.\`.bytes + joined
    (:windows, :current_drive, some("??")) => `.\`.bytes + joined
    else => joined
  }
}
