// Planning where a whole list of entries goes in one folder.
part of purepath

// Returns a verdict for each entry, in order: the path to write under this folder, or why it's
// refused.
pub fn PurePath.plan(self, entries: [Entry]) -> List<Verdict> {
  entries.map(entry => Verdict.accepted(@path_for(entry)) catch refusal { :refused(refusal) })
}

fn PurePath.path_for(self, entry: Entry) -> PurePath fails Refusal {
  path = @join_inside(entry.path) catch reason { fail :not_inside(reason) }
  if entry.kind is :file and path.components.size == @components.size { fail :file_at_target }
  path
}
