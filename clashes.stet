// Finding the earlier entry that's in another's way, and the path that the clash carries.
part of purepath

// An entry with its folders spelled as they first were, and the earliest entry in its way, if any.
data Fit { spelled: Occupant, obstacle: Obstacle? }
data Obstacle { kind: ClashKind, position: Size }

// Works out how an entry fits among the earlier ones.
fn Planner.fit(self, written: Occupant) -> Fit {
  spec first = first_clash(@matching, @earlier, written.kind, written.names)

  proved require is_sound(@target.base.path.dialect, written)

  claim result.spelled.kind == written.kind and is_sound(@target.base.path.dialect, result.spelled)
  claim result.spelled.names == respelled(@matching, @earlier, written.kind, written.names)
  claim match result.obstacle {
    none => first is none
    some(Obstacle { kind, position }) => first == position
      and clash_with(@matching, written.kind, written.names, @earlier[position]) == kind
  }

  claim if result.obstacle is none {
    every other in @earlier { get_along(@matching, result.spelled, other) }
  }

  Overlap { position, depth } = @taken.longest_overlap(@matching.keys(written.names))
    else return Fit { spelled: written, obstacle: none }
  nearest = @earlier[position]

  // Both go on from each place above this one, so only this one can be a file.
  clash = clash_kind(written.kind_at(depth), nearest.kind_at(depth))

  // The nearest entry already has the first spelling of each folder that they share.
  shared = if clash is none { depth } else { depth - 1 }
  spelled = Occupant {
    kind: written.kind,
    names: nearest.names[..shared] + written.names[shared..],
  }

  Fit { spelled, obstacle: clash.map(kind => Obstacle { kind, position }) }
}

// Returns what an entry is or needs, `depth` names down.
fn Occupant.kind_at(self, depth: Size) -> EntryKind {
  if depth < @names.size { :folder } else { @kind }
}

table clash_kind(later: EntryKind, earlier: EntryKind) -> ClashKind? {
  :file   | :file   => :same_file
  :file   | :folder => :file_on_folder
  :folder | :file   => :folder_on_file
  :folder | :folder => none
}

// Returns an earlier entry's path, which is only built for the first clash with it.
fn Planner.shared_path(edit self, position: Size) -> Frozen<PurePath> {
  proved require position < @earlier.size

  claim @rules() == (old self).rules() and @earlier == old @earlier
  claim is_below(@target.base.path, @earlier[position].names, result)

  if @shared_paths.get(position) is some(known) { return known }
  path = Frozen.of(@target.with_names(@earlier[position].names))
  @shared_paths[position] = path
  path
}
