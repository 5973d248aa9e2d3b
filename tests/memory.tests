// Checks that a list can't multiply the memory that a long path takes.
import purepath { Entry, EntryKind, PurePath }
import sim
import ./samples { posix, windows }

// These often clash, and between them get every kind of refusal that doesn't measure a whole path.
table Name | text: Str {
  lower    | "a"
  upper    | "A"
  longer   | "abc"
  reserved | "aux"
  parent   | ".."
}

type NameLimit = Size where it <= 4
data Drawn { kind: EntryKind, folder: Name?, name: Name, is_padded: Bool }
type Listing = List<Drawn> where it.size <= 12
data Options { is_loose: Bool, longest_name: NameLimit?, keep_both: Bool }

fn Options.bytes_to_plan(self, target: PurePath, entries: [Entry]) -> Int {
  sim.bytes_allocated(() => {
    _ = target.plan(entries, @is_loose, @longest_name, keep_both: @keep_both)
  })
}

// Returns what it costs to list the short, refused entries again, once the target and the other
// entries have been made longer by the padding.
fn Options.bytes_to_refuse_again(self, root: PurePath, listed: [Drawn], padding: Str) -> Int {
  target = root.join(posix(padding))
  entries = listed.map(entry => {
    tail = if entry.is_padded { padding } else { "" }
    Entry {
      path: posix("{entry.folder?.text else "."}/{entry.name.text}/{tail}"),
      kind: entry.kind,
    }
  })

  var longer = copy entries
  for i, verdict in target.plan(entries, @is_loose, @longest_name, keep_both: @keep_both) {
    if verdict is :refused(_) and not listed[i].is_padded { longer.push(entries[i]) }
  }

  @bytes_to_plan(target, longer) - @bytes_to_plan(target, entries)
}

test "a refusal takes no more memory because the target or another entry is long" (
  listed: Listing,
  options: Options,
) {
  for root in [posix("/"), windows(`C:\`)] {
    for piece in ["z/", "zzzzz"] {
      expect options.bytes_to_refuse_again(root, listed, piece.repeat(50))
        == options.bytes_to_refuse_again(root, listed, piece.repeat(2))
    }
  }
}
