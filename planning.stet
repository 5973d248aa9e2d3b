// Planning where a whole list of entries goes in one folder.
part of purepath

// Returns a verdict for each entry, in order: the path to write under this folder, or why it's
// refused. Where two entries clash, the earlier one wins.
//
// Names match in any case on Windows. On POSIX they have to be identical, unless `is_loose` asks
// to ignore case and how accents are composed, as a Mac does. The limits count UTF-16 units on
// Windows and bytes on POSIX, in each name below this folder and in a path's whole text.
pub fn PurePath.plan(
  self,
  entries: [Entry],
  is_loose: Bool = false,
  longest_name: Size? = none,
  longest_path: Size? = none,
) -> List<Verdict> {
  var planner = Planner {
    target: Base.new(self),
    matching: matching.for_target(@dialect, is_loose),
    limits: Limits { longest_name, longest_path },
  }

  var verdicts = List<Verdict>()
  for entry in entries { verdicts.push(planner.decide(entry)) }

  verdicts
}

type Planner {
  target: Base,
  matching: Matching,
  limits: Limits,
  earlier: List<Occupant> = [],  // There's one for each entry so far.
  taken: Places = Places.new(),
}

// An entry, by its names below the target.
data Occupant { kind: EntryKind, names: List<Text> }

// Gives the next entry its verdict, and remembers what it takes.
fn Planner.decide(edit self, entry: Entry) -> Verdict {
  occupant = @place(entry) catch refusal {
    // A refused entry takes and needs nothing, just as if it had listed the target itself.
    @remember(Occupant { kind: :folder, names: [] })
    return :refused(refusal)
  }

  path = @target.with_names(occupant.names)
  @remember(occupant)
  :accepted(path)
}

fn Planner.remember(edit self, take occupant: Occupant) {
  @taken.add(@earlier.size, @matching.keys(occupant.names))
  @earlier.push(occupant)
}

// Returns where an entry would go, after those that came before it.
fn Planner.place(self, entry: Entry) -> Occupant fails Refusal {
  below = @target.names_below(entry.path) catch reason { fail :not_inside(reason) }
  written = Occupant { kind: entry.kind, names: below }
  if written.kind is :file and written.names.is_empty() { fail :file_at_target }

  (spelled, obstacle) = @fit(written)
  @limits.check(@target, spelled.names)
  if obstacle is some((kind, position)) {
    fail :clash(Clash { kind, position, path: @target.with_names(@earlier[position].names) })
  }

  spelled
}

// Returns an entry with its folders spelled as they first were, and its earliest clash, if any.
fn Planner.fit(self, written: Occupant) -> (Occupant, (ClashKind, Size)?) {
  Overlap { position, depth } =
    @taken.longest_overlap(@matching.keys(written.names)) else return (written, none)
  nearest = @earlier[position]

  // Both go on from each place above this one, so only this one can be a file.
  clash = clash_kind(written.kind_at(depth), nearest.kind_at(depth))

  // The nearest entry already has the first spelling of each folder that they share.
  shared = if clash is none { depth } else { depth - 1 }
  spelled = Occupant {
    kind: written.kind,
    names: nearest.names[..shared] + written.names[shared..],
  }

  (spelled, clash.map(kind => (kind, position)))
}

// Returns what an entry is or needs, `depth` names down.
fn Occupant.kind_at(self, depth: Size) -> EntryKind {
  if depth < @names.size { :folder } else { @kind }
}

table clash_kind(later: EntryKind, earlier: EntryKind) -> ClashKind? {
  :file   | :file   => :same_file
  :file   | :folder => :file_on_folder
  :folder | :file   => :folder_on_file
  :folder | :folder => none
}
