// Planning where a whole list of entries goes in one folder.
part of purepath

// Returns a verdict for each entry, in order: the path to write under this folder, or why it's
// refused. Where two entries clash, the earlier one wins.
//
// Names match in any case on Windows. On POSIX they have to be identical, unless `is_loose` asks
// to ignore case and how accents are composed, as a Mac does. The limits count UTF-16 units on
// Windows and bytes on POSIX, in each name below this folder and in a path's whole text.
//
// With `keep_both`, a file whose place an earlier file has is renamed, as to "notes (2).txt", if
// that's within the limits.
pub fn PurePath.plan(
  self,
  entries: [Entry],
  is_loose: Bool = false,
  longest_name: Size? = none,
  longest_path: Size? = none,
  keep_both: Bool = false,
) -> List<Verdict> {
  spec rules = rules_for(self, is_loose, longest_name, longest_path, keep_both)

  claim result.size == entries.size

  // With `keep_both` and loose matching together, this rests on a fact that's only tested.
  claim if not keep_both or rules.matching is not :loose or survives_numbering(:loose) {
    every i in 0..entries.size {
      rules.give(occupants(self, entries[..i], result[..i]), entries[i], result[i])
    }
  }

  // These three are about the harm that a plan is there to prevent.
  claim rules.keep_files_apart(entries, result)
  claim every verdict in result { rules.is_safe_to_follow(verdict) }
  claim every i in 0..entries.size {
    rules.rename_fairly(occupants(self, entries[..i], result[..i]), entries[i], result[i])
  }

  var planner = Planner {
    target: Target.new(self),
    matching: matching.for_target(@dialect, is_loose),
    limits: Limits { longest_name, longest_path },
    keep_both,
  }

  var verdicts = List<Verdict>()
  for at, entry in entries {
    invariant verdicts.size == at and planner.rules() == rules
    invariant planner.earlier == occupants(self, entries[..at], verdicts)
    invariant every i in 0..at {
      rules.are_kept(occupants(self, entries[..i], verdicts[..i]), entries[i], verdicts[i])
    }

    invariant every verdict in verdicts { rules.is_safe_to_follow(verdict) }

    verdicts.push(planner.decide(entry))
  }

  proof if rules.matching is not :loose {
    matching.strict_matching_survives_numbering(rules.matching)
  }

  proof files_are_apart(planner, entries, verdicts)
  verdicts
}

type Planner {
  target: Target,
  matching: Matching,
  limits: Limits,
  keep_both: Bool,
  earlier: List<Occupant> = [],  // There's one for each entry so far.
  taken: Places = Places.new(),

  // Where the last search for a number ended, by the position of the file that had the name. All
  // spellings of a name share one, or many copies would each try every number from 2.
  next_numbers: Map<Size, Number> = Map(),

  // The paths that clashes have carried so far, by the position of the entry that was in the way.
  shared_paths: Map<Size, Frozen<PurePath>> = Map(),
}
  claim every occupant in @earlier { is_sound(@target.base.path.dialect, occupant) }
  claim @taken.ways.size == @earlier.size
  claim every i in 0..@earlier.size { are_keys(@matching, @taken.ways[i], @earlier[i].names) }
  claim every i in 0..@earlier.size {
    every j in 0..@earlier.size { i == j or get_along(@matching, @earlier[i], @earlier[j]) }
  }
  claim every position, next in @next_numbers {
    position < @earlier.size
      and if survives_numbering(@matching) {
        is_used_below(@matching, @earlier, @earlier[position], next)
      }
  }
  claim every position, path in @shared_paths {
    position < @earlier.size and is_below(@target.base.path, @earlier[position].names, path)
  }

type Number = Int where it >= 2

// An entry, by its names below the target.
data Occupant { kind: EntryKind, names: List<Text> }

// Gives the next entry its verdict, and remembers what it takes.
fn Planner.decide(edit self, entry: Entry) -> Verdict {
  claim @rules() == (old self).rules() and @rules().are_kept(old @earlier, entry, result)
  claim @earlier == old @earlier + [occupant_for(@target.base.path, entry.kind, result)]
  claim @rules().is_safe_to_follow(result)

  (occupant, namesake) = @place(entry) catch refusal {
    // A refused entry takes and needs nothing, just as if it had listed the target itself.
    @remember(Occupant { kind: :folder, names: [] })
    return :refused(refusal)
  }

  path = @target.with_names(occupant.names)
  proof plain_names_are_safe(@rules(), occupant.names, path)
  @remember(occupant)
  verdict_for(path, namesake)
}

fn verdict_for(take path: PurePath, namesake: Size?) -> Verdict {
  if namesake is some(position) { :renamed(Renaming { path, position }) } else { :accepted(path) }
}

fn Planner.remember(edit self, take occupant: Occupant) {
  proved require is_sound(@target.base.path.dialect, occupant)
  proved require every other in @earlier { get_along(@matching, occupant, other) }

  claim @earlier == old @earlier + [old occupant]

  @taken.add(@earlier.size, @matching.keys(occupant.names))
  @earlier.push(occupant)
}

// Returns where an entry would go, after those that came before it. If it's renamed, this also
// returns the position of the file that had its name.
fn Planner.place(edit self, entry: Entry) -> (Occupant, Size?) fails Refusal {
  claim @rules() == (old self).rules() and @earlier == old @earlier
  claim if fails refusal { @rules().are_kept(@earlier, entry, :refused(refusal)) }
  claim if succeeds {
    every path: PurePath {
      if is_below(@target.base.path, result.0.names, path) {
        @rules().are_kept(@earlier, entry, verdict_for(path, result.1))
      }
    }
  }

  claim if succeeds {
    @limits.allow(@target.base.path, result.0.names)
      and has_no_flaw(@target.base.path.dialect, @target.base.path.components)
  }

  claim if succeeds {
    result.0.kind == entry.kind and is_sound(@target.base.path.dialect, result.0)
  }

  claim if succeeds {
    every other in @earlier { get_along(@matching, result.0, other) }
  }

  below = @target.names_below(entry.path) catch reason { fail :not_inside(reason) }
  written = Occupant { kind: entry.kind, names: below }
  if written.kind is :file and written.names.is_empty() { fail :file_at_target }

  (spelled, obstacle) = @fit(written)
  @limits.check(@target, spelled.names)
  (kind, position) = obstacle else return (spelled, none)
  if @keep_both and kind is :same_file and @rename(written, position) is some(renamed) {
    return (renamed, position)
  }

  fail :clash(Clash { kind, position, path: @shared_path(position) })
}

// Returns an earlier entry's path, which is only built for the first clash with it.
fn Planner.shared_path(edit self, position: Size) -> Frozen<PurePath> {
  proved require position < @earlier.size

  claim @rules() == (old self).rules() and @earlier == old @earlier
  claim is_below(@target.base.path, @earlier[position].names, result)

  if @shared_paths.get(position) is some(known) { return known }
  path = Frozen.of(@target.with_names(@earlier[position].names))
  @shared_paths[position] = path
  path
}

// Returns a file with the lowest number that's free, or none if that makes it too long. The earlier
// file that has its place is at `position`.
fn Planner.rename(edit self, file: Occupant, position: Size) -> Occupant? {
  spec other = (old @earlier)[position]

  proved require file.kind is :file and is_sound(@target.base.path.dialect, file)
  proved require @keep_both
    and position < @earlier.size
    and is_file_at(@matching, @earlier[position], file.names)

  claim @rules() == (old self).rules() and @earlier == old @earlier
  claim if survives_numbering(@matching) {
    result?.names == @rules().new_names(@earlier, :file, file.names, other)
  }

  claim if result is some(renamed) {
    renamed.kind is :file
      and is_sound(@target.base.path.dialect, renamed)
      and @limits.allow(@target.base.path, renamed.names)
      and (every earlier in @earlier { get_along(@matching, renamed, earlier) })
      and any number: Int {
        number >= 2 and renamed.names == numbered_beside(other, file.names, number)
      }
  }

  prove every number: Number {
    if survives_numbering(@matching) {
      is_free(@matching, @earlier, numbered_beside(other, file.names, number))
        == is_free(@matching, @earlier, numbered_beside(other, other.names, number))
    }
  } by {
    spellings_share_numbers(@matching, @earlier, other, file, number)
  }

  first = @next_numbers.get(position) else 2
  for number in first..Int.max_value() {
    invariant if survives_numbering(@matching) { is_used_below(@matching, @earlier, other, number) }

    numbered = file.with_number(number)
    proof numbering_is_sound(@target.base.path.dialect, file, number, numbered)
    proof spellings_share_numbers(@matching, @earlier, other, file, number)
    (spelled, obstacle) = @fit(numbered)
    prove (obstacle is none) == is_free(@matching, @earlier, numbered.names)
    if obstacle is none {
      proof folders_are_respelled(@matching, @earlier, position, file, number)
      proof if survives_numbering(@matching) {
        search_finds_lowest(@matching, @earlier, other, file, number)
      }

      // This number stays free if the file is refused, and a shorter spelling may still fit.
      @next_numbers[position] = number
      @limits.check(@target, spelled.names) catch _ { return none }
      return spelled
    }
  }

  none
}

fn Occupant.with_number(self, number: Int) -> Occupant {
  require not @names.is_empty()

  claim result.kind == @kind and result.names == numbered_beside(self, @names, number)

  last = @names.size - 1
  Occupant { kind: @kind, names: @names[..last] + [numbering.with_number(@names[last], number)] }
}

// Returns an entry with its folders spelled as they first were, and its earliest clash, if any.
fn Planner.fit(self, written: Occupant) -> (Occupant, (ClashKind, Size)?) {
  spec first = first_clash(@matching, @earlier, written.kind, written.names)

  proved require is_sound(@target.base.path.dialect, written)

  claim result.0.kind == written.kind and is_sound(@target.base.path.dialect, result.0)
  claim result.0.names == respelled(@matching, @earlier, written.kind, written.names)
  claim match result.1 {
    none => first is none
    some((kind, position)) => first == position
      and clash_with(@matching, written.kind, written.names, @earlier[position]) == kind
  }

  claim if result.1 is none {
    every other in @earlier { get_along(@matching, result.0, other) }
  }

  Overlap { position, depth } =
    @taken.longest_overlap(@matching.keys(written.names)) else return (written, none)
  nearest = @earlier[position]

  // Both go on from each place above this one, so only this one can be a file.
  clash = clash_kind(written.kind_at(depth), nearest.kind_at(depth))

  // The nearest entry already has the first spelling of each folder that they share.
  shared = if clash is none { depth } else { depth - 1 }
  spelled = Occupant {
    kind: written.kind,
    names: nearest.names[..shared] + written.names[shared..],
  }

  (spelled, clash.map(kind => (kind, position)))
}

// Returns what an entry is or needs, `depth` names down.
fn Occupant.kind_at(self, depth: Size) -> EntryKind {
  if depth < @names.size { :folder } else { @kind }
}

table clash_kind(later: EntryKind, earlier: EntryKind) -> ClashKind? {
  :file   | :file   => :same_file
  :file   | :folder => :file_on_folder
  :folder | :file   => :folder_on_file
  :folder | :folder => none
}

spec fn Planner.rules(self) -> Rules {
  Rules { target: @target.base.path, matching: @matching, limits: @limits, keep_both: @keep_both }
}

// Whether a verdict is all that `plan` claims of each one, given the earlier entries.
spec fn Rules.are_kept(self, earlier: [Occupant], entry: Entry, verdict: Verdict) -> Bool {
  @rename_fairly(earlier, entry, verdict)
    and if not @keep_both or survives_numbering(@matching) { @give(earlier, entry, verdict) }
}

// Whether none of a file's numbers below `next` is free.
spec fn is_used_below(rule: Matching, earlier: [Occupant], file: Occupant, next: Int) -> Bool {
  every number in 2..next {
    not is_free(rule, earlier, numbered_beside(file, file.names, number))
  }
}

spec fn is_sound(dialect: Dialect, occupant: Occupant) -> Bool {
  are_plain(dialect, occupant.names) and (occupant.kind is :folder or occupant.names.size > 0)
}

spec fn are_keys(rule: Matching, way: [Text], below: [Text]) -> Bool {
  way.size == below.size and every i in 0..way.size { way[i] == key_of(rule, below[i]) }
}

// Whether two entries don't clash, and spell each folder that they share alike.
spec fn get_along(rule: Matching, a: Occupant, b: Occupant) -> Bool {
  clash_with(rule, a.kind, a.names, b) is none and every at in 0..a.names.size {
    if meet(rule, a.names, b.names, at + 1) { a.names[at] == b.names[at] }
  }
}
