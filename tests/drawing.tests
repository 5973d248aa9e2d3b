// The entries and limits that the generated tests of plans draw. Each test gives its own short list
// of names, so that its entries often meet.
import purepath { Entry, EntryKind }
import ./samples { posix }

const most_names = 10

// A position in a test's list of names. It wraps around in a list that's shorter than the most.
pub type Pick = Size where it < most_names
pub data Drawn { kind: EntryKind, folders: [Pick?; 3], name: Pick }

// Returns an entry that's made of these names, and is in at most this many folders.
pub fn Drawn.entry(self, names: [Str], most_folders: Size) -> Entry {
  require names.size <= most_names

  picks = @folders[..most_folders].filter_map(pick => pick) + [@name]
  Entry { path: posix(picks.map(pick => names[pick % names.size]).join("/")), kind: @kind }
}

// The model of a plan takes cubic time on copies of one name.
pub type ShortList = List<Drawn> where it.size <= 16

// Each limit is small enough that it often falls among the lengths that it's compared with.
pub type NameLimit = Size where it <= 4
pub type NumberedNameLimit = Size where it <= 12
pub type PathLimit = Size where it <= 24
