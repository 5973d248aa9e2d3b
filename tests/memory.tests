// Checks that a list can't multiply the memory that a long path takes.
import purepath { Entry, PurePath }
import sim
import ./drawing { Drawn, NameLimit }
import ./samples { posix, windows }

// A padded entry has the padding after its own names.
data Paddable { drawn: Drawn, is_padded: Bool }
type Paddables = List<Paddable> where it.size <= 12
data Options { is_loose: Bool, longest_name: NameLimit?, keep_both: Bool }

fn Options.bytes_to_plan(self, target: PurePath, entries: [Entry]) -> Int {
  sim.bytes_allocated(() => {
    _ = target.plan(entries, @is_loose, @longest_name, keep_both: @keep_both)
  })
}

// Returns what it costs to list the short, refused entries again, once the target and the other
// entries have been made longer by the padding.
fn Options.bytes_to_refuse_again(self, root: PurePath, listed: [Paddable], padding: Str) -> Int {
  // These often clash, and get every kind of refusal that doesn't measure a whole path.
  names = ["a", "A", "abc", "aux", ".."]
  target = root.join(posix(padding))
  entries = listed.map(item => {
    short = item.drawn.entry(names, most_folders: 1)
    if item.is_padded { Entry { ..short, path: short.path.join(posix(padding)) } } else { short }
  })

  var longer = copy entries
  for i, verdict in target.plan(entries, @is_loose, @longest_name, keep_both: @keep_both) {
    if verdict is :refused(_) and not listed[i].is_padded { longer.push(entries[i]) }
  }

  @bytes_to_plan(target, longer) - @bytes_to_plan(target, entries)
}

test "a refusal takes no more memory because the target or another entry is long" (
  listed: Paddables,
  options: Options,
) {
  for root in [posix("/"), windows(`C:\`)] {
    for piece in ["z/", "zzzzz"] {
      expect options.bytes_to_refuse_again(root, listed, piece.repeat(50))
        == options.bytes_to_refuse_again(root, listed, piece.repeat(2))
    }
  }
}
