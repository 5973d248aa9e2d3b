// Giving each entry in a plan its verdict, after the ones that came before it.
part of purepath

type Planner {
  target: Target,
  matching: Matching,
  limits: Limits,
  keep_both: Bool,
  earlier: List<Occupant> = [],  // There's one for each entry so far, even if it was refused.
  taken: Places = Places.new(),

  // Where the last search for a number ended, by the position of the file that had the name. All
  // spellings of a name share one, or many copies would each try every number from 2.
  next_numbers: Map<Size, Number> = Map(),

  // The paths that clashes have carried so far, by the position of the entry that was in the way.
  shared_paths: Map<Size, Frozen<PurePath>> = Map(),
}
  claim every occupant in @earlier { is_sound(@target.base.path.dialect, occupant) }
  claim @taken.ways.size == @earlier.size
  claim every i in 0..@earlier.size { are_keys(@matching, @taken.ways[i], @earlier[i].names) }
  claim every i in 0..@earlier.size {
    every j in 0..@earlier.size { i == j or get_along(@matching, @earlier[i], @earlier[j]) }
  }
  claim every position, next in @next_numbers {
    position < @earlier.size
      and if survives_numbering(@matching) {
        is_used_below(@matching, @earlier, @earlier[position], next)
      }
  }
  claim every position, path in @shared_paths {
    position < @earlier.size and is_below(@target.base.path, @earlier[position].names, path)
  }

// What an entry takes, by its names below the target.
data Occupant { kind: EntryKind, names: List<Text> }

// A refused entry still has an occupant, so that the others keep their positions. It's the target
// folder itself, which takes and needs nothing, and so is never in another entry's way.
fn Occupant.for_refused_entry() -> Occupant { Occupant { kind: :folder, names: [] } }

// Where an accepted entry goes. A renamed one has the position of the file that had its name.
data Placement { occupant: Occupant, namesake: Size? = none }

// Gives the next entry its verdict, and remembers what it takes.
fn Planner.decide(edit self, entry: Entry) -> Verdict {
  claim @rules() == (old self).rules() and @rules().is_right_verdict(old @earlier, entry, result)
  claim @earlier == old @earlier + [occupant_for(@target.base.path, entry.kind, result)]
  claim @rules().is_safe_to_follow(result)

  Placement { occupant, namesake } = @place(entry) catch refusal {
    @remember(Occupant.for_refused_entry())
    return :refused(refusal)
  }

  path = @target.with_names(occupant.names)

  // The names have no flaw and are within the limits, so the whole path is safe to follow.
  proof safe_names_make_safe_path(@rules(), occupant.names, path)

  @remember(occupant)
  verdict_for(path, namesake)
}

fn verdict_for(take path: PurePath, namesake: Size?) -> Verdict {
  if namesake is some(position) { :renamed(Renaming { path, position }) } else { :accepted(path) }
}

fn Planner.remember(edit self, take occupant: Occupant) {
  proved require is_sound(@target.base.path.dialect, occupant)
  proved require every other in @earlier { get_along(@matching, occupant, other) }

  claim @earlier == old @earlier + [old occupant]

  @taken.add(@earlier.size, @matching.keys(occupant.names))
  @earlier.push(occupant)
}

// Returns where an entry would go, after those that came before it.
fn Planner.place(edit self, entry: Entry) -> Placement fails Refusal {
  claim @rules() == (old self).rules() and @earlier == old @earlier
  claim if fails refusal {
    @rules().is_right_verdict(@earlier, entry, :refused(refusal))
  }

  claim if succeeds {
    every path: PurePath {
      if is_below(@target.base.path, result.occupant.names, path) {
        @rules().is_right_verdict(@earlier, entry, verdict_for(path, result.namesake))
      }
    }
  }

  claim if succeeds {
    @limits.allow(@target.base.path, result.occupant.names)
      and has_no_flaw(@target.base.path.dialect, @target.base.path.components)
  }

  claim if succeeds {
    result.occupant.kind == entry.kind and is_sound(@target.base.path.dialect, result.occupant)
  }

  claim if succeeds {
    every other in @earlier { get_along(@matching, result.occupant, other) }
  }

  below = @target.names_below(entry.path) catch reason { fail :not_inside(reason) }
  written = Occupant { kind: entry.kind, names: below }
  if written.kind is :file and written.names.is_empty() { fail :file_at_target }

  Fit { spelled, obstacle } = @fit(written)
  @limits.check(@target, spelled.names)
  Obstacle { kind, position } = obstacle else return Placement { occupant: spelled }
  if @keep_both and kind is :same_file and @rename(written, position) is some(renamed) {
    return Placement { occupant: renamed, namesake: position }
  }

  fail :clash(Clash { kind, position, path: @shared_path(position) })
}
