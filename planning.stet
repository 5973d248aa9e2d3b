// Planning where a whole list of entries goes in one folder.
part of purepath

// Returns a verdict for each entry, in order: the path to write under this folder, or why it's
// refused. Where two entries clash, the earlier one wins.
//
// Names match in any case on Windows. On POSIX they have to be identical, unless `is_loose` asks
// to ignore case and how accents are composed, as a Mac does. The limits count UTF-16 units on
// Windows and bytes on POSIX, in each name below this folder and in a path's whole text.
//
// With `keep_both`, a file whose place an earlier file has is renamed, as to "notes (2).txt", if
// that's within the limits.
pub fn PurePath.plan(
  self,
  entries: [Entry],
  is_loose: Bool = false,
  longest_name: Size? = none,
  longest_path: Size? = none,
  keep_both: Bool = false,
) -> List<Verdict> {
  spec rules = rules_for(self, is_loose, longest_name, longest_path, keep_both)

  claim result.size == entries.size

  // With `keep_both` and loose matching together, this rests on a fact that's only tested.
  claim if not keep_both or rules.matching is not :loose or survives_numbering(:loose) {
    every i in 0..entries.size {
      rules.is_due_verdict(occupants(self, entries[..i], result[..i]), entries[i], result[i])
    }
  }

  // These three are about the harm that a plan is there to prevent.
  claim rules.keep_files_apart(entries, result)
  claim every verdict in result { rules.is_safe_to_follow(verdict) }
  claim every i in 0..entries.size {
    rules.is_fair_if_renamed(occupants(self, entries[..i], result[..i]), entries[i], result[i])
  }

  var planner = Planner {
    target: Target.new(self),
    matching: matching.for_target(@dialect, is_loose),
    limits: Limits { longest_name, longest_path },
    keep_both,
  }

  var verdicts = List<Verdict>()
  for at, entry in entries {
    invariant verdicts.size == at and planner.rules() == rules
    invariant planner.earlier == occupants(self, entries[..at], verdicts)
    invariant every i in 0..at {
      rules.is_right_verdict(occupants(self, entries[..i], verdicts[..i]), entries[i], verdicts[i])
    }

    invariant every verdict in verdicts { rules.is_safe_to_follow(verdict) }

    verdicts.push(planner.decide(entry))
  }

  proof if rules.matching is not :loose {
    matching.strict_matching_survives_numbering(rules.matching)
  }

  proof files_are_apart(planner, entries, verdicts)
  verdicts
}
