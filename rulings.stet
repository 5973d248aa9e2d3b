// The rules of a plan, for its claims. None of this is compiled. Keep it apart from the planner,
// so that one slip can't change both.
part of purepath

data Rules { target: PurePath, matching: Matching, limits: Limits, keep_both: Bool }

spec fn rules_for(
  target: PurePath,
  is_loose: Bool,
  longest_name: Size?,
  longest_path: Size?,
  keep_both: Bool,
) -> Rules {
  rule: Matching = if target.dialect is :windows {
    :simple_case
  } else if is_loose {
    :loose
  } else {
    :exact
  }

  Rules { target, matching: rule, limits: Limits { longest_name, longest_path }, keep_both }
}

// Returns the path to write, whether or not it's renamed.
spec fn path_in(verdict: Verdict) -> PurePath? {
  match verdict {
    :accepted(path) | :renamed(Renaming { path, .. }) => path
    :refused(_) => none
  }
}

// Whether no accepted file has another accepted path at its place, or below it.
spec fn Rules.keep_files_apart(self, entries: [Entry], verdicts: [Verdict]) -> Bool {
  verdicts.size == entries.size and every i in 0..entries.size {
    every j in 0..entries.size {
      if i != j
          and entries[i].kind is :file
          and path_in(verdicts[i]) is some(file)
          and path_in(verdicts[j]) is some(other) {
        not meet(@matching, file.components, other.components, file.components.size)
      }
    }
  }
}

// Whether the path, if the verdict has one, is inside the target, has no flaw and is within the
// limits.
spec fn Rules.is_safe_to_follow(self, verdict: Verdict) -> Bool {
  path = path_in(verdict) else return true
  path.is_inside(@target)
    and path.components.starts_with(@target.components)
    and has_no_flaw(path.dialect, path.components)
    and not is_over(@limits.longest_path, length_of(path.dialect, spelling_of(path)))
    and every name in path.components[@target.components.size..] {
      not is_over(@limits.longest_name, length_of(path.dialect, name))
    }
}

// Whether an entry, if it's renamed, is a file whose place the named entry has as a file. It has to
// stay in that folder, with only a number added to its name.
spec fn Rules.is_fair_if_renamed(
  self,
  earlier: [Occupant],
  entry: Entry,
  verdict: Verdict,
) -> Bool {
  :renamed(Renaming { path, position }) = verdict else return true
  joined = @target.join_inside(entry.path) catch _ { return false }
  written = joined.components[@target.components.size..]
  @keep_both
    and entry.kind is :file
    and position < earlier.size
    and is_file_at(@matching, earlier[position], written)
    and any number: Int {
      number >= 2 and is_below(@target, numbered_beside(earlier[position], written, number), path)
    }
}

spec fn is_file_at(rule: Matching, occupant: Occupant, way: [Text]) -> Bool {
  occupant.kind is :file
    and occupant.names.size == way.size
    and way.size > 0
    and meet(rule, way, occupant.names, way.size)
}

// Returns the names of a file in the other's folder, which has this way's last name with a number.
spec fn numbered_beside(other: Occupant, way: [Text], number: Int) -> [Text] {
  if way.size == 0 or other.names.size == 0 { return way }
  other.names[..other.names.size - 1] + [numbering.numbered(way[way.size - 1], number)]
}

// Whether a verdict is all that `plan` claims of each one, given the earlier entries.
spec fn Rules.is_right_verdict(self, earlier: [Occupant], entry: Entry, verdict: Verdict) -> Bool {
  @is_fair_if_renamed(earlier, entry, verdict)
    and if not @keep_both or survives_numbering(@matching) {
      @is_due_verdict(earlier, entry, verdict)
    }
}

// Whether this is the verdict that's due to an entry, after the earlier ones.
spec fn Rules.is_due_verdict(self, earlier: [Occupant], entry: Entry, verdict: Verdict) -> Bool {
  joined = @target.join_inside(entry.path) catch reason {
    return verdict is :refused(:not_inside(given)) and given == reason
  }

  @is_due_verdict_inside(earlier, entry.kind, joined.components[@target.components.size..], verdict)
}

// Only one verdict is ever due. It's judged without the later entries, so they can't change it.
// This is `internal` since no importer could cite it: its parameters have private types.
internal proof fn one_verdict_is_due(
  rules: Rules,
  earlier: [Occupant],
  entry: Entry,
  a: Verdict,
  b: Verdict,
) {
  require rules.is_due_verdict(earlier, entry, a), rules.is_due_verdict(earlier, entry, b)

  claim a == b
}

// This is `is_due_verdict` for an entry whose join puts these names below the target.
spec fn Rules.is_due_verdict_inside(
  self,
  earlier: [Occupant],
  kind: EntryKind,
  written: [Text],
  verdict: Verdict,
) -> Bool {
  below = respelled(@matching, earlier, kind, written)
  if kind is :file and written.size == 0 {
    verdict is :refused(:file_at_target)
  } else if not @limits.allow(@target, below) {
    verdict is :refused(refusal) and @limits.are_broken_as(@target, below, refusal)
  } else if first_clash(@matching, earlier, kind, written) is some(position) {
    if @new_names(earlier, kind, written, earlier[position]) is some(renamed) {
      return verdict is :renamed(renaming)
        and renaming.position == position
        and is_below(@target, renamed, renaming.path)
    }

    verdict is :refused(:clash(clash))
      and clash.position == position
      and clash.kind == clash_with(@matching, kind, written, earlier[position])
      and is_below(@target, earlier[position].names, clash.path)
  } else {
    verdict is :accepted(path) and is_below(@target, below, path)
  }
}

// Returns the names that an entry is kept under, if it is, though it clashes with the other one.
spec fn Rules.new_names(
  self,
  earlier: [Occupant],
  kind: EntryKind,
  written: [Text],
  other: Occupant,
) -> [Text]? {
  if not @keep_both or clash_with(@matching, kind, written, other) != :same_file { return none }
  renamed = numbered_beside(other, written, try lowest_free(@matching, earlier, other, written))
  if @limits.allow(@target, renamed) { renamed } else { none }
}

spec fn lowest_free(rule: Matching, earlier: [Occupant], other: Occupant, way: [Text]) -> Int? {
  range_list(0, Int.max_value()).find_where(
    number => number >= 2 and is_free(rule, earlier, numbered_beside(other, way, number))
  )
}

spec fn is_free(rule: Matching, earlier: [Occupant], way: [Text]) -> Bool {
  every other in earlier { clash_with(rule, :file, way, other) is none }
}

// Spells each of an entry's folders as the first entry that listed or needed it did.
spec fn respelled(rule: Matching, earlier: [Occupant], kind: EntryKind, written: [Text]) -> [Text] {
  range_list(0, written.size).map(at => spelling_at(rule, earlier, kind, written, at))
}

spec fn spelling_at(
  rule: Matching,
  earlier: [Occupant],
  kind: EntryKind,
  written: [Text],
  at: Int,
) -> Text {
  if not 0 <= at < written.size { return "" }
  first = earlier.find_where(other => shares_folder(rule, kind, written, other, at + 1))
    else return written[at]
  earlier[first].names[at]
}

spec fn shares_folder(
  rule: Matching,
  kind: EntryKind,
  way: [Text],
  other: Occupant,
  depth: Int,
) -> Bool {
  meet(rule, way, other.names, depth)
    and (depth < way.size or kind is :folder)
    and (depth < other.names.size or other.kind is :folder)
}

spec fn first_clash(rule: Matching, earlier: [Occupant], kind: EntryKind, way: [Text]) -> Int? {
  earlier.find_where(other => clash_with(rule, kind, way, other) is not none)
}

spec fn clash_with(rule: Matching, kind: EntryKind, way: [Text], other: Occupant) -> ClashKind? {
  if kind is :file and meet(rule, way, other.names, way.size) {
    if other.kind is :file and other.names.size == way.size { :same_file } else { :file_on_folder }
  } else if other.kind is :file and meet(rule, way, other.names, other.names.size) {
    :folder_on_file
  } else {
    none
  }
}

// Whether two lists of names are in the same place, `depth` names down.
spec fn meet(rule: Matching, a: [Text], b: [Text], depth: Int) -> Bool {
  depth <= a.size
    and depth <= b.size
    and every i in 0..depth { key_of(rule, a[i]) == key_of(rule, b[i]) }
}

// Returns what each entry occupies, given its verdict.
spec fn occupants(target: PurePath, entries: [Entry], verdicts: [Verdict]) -> [Occupant] {
  range_list(0, min(entries.size, verdicts.size))
    .map(i => occupant_for(target, entries[i].kind, verdicts[i]))
}

// A refused entry counts as the target folder itself, which is in no other entry's way.
spec fn occupant_for(target: PurePath, kind: EntryKind, verdict: Verdict) -> Occupant {
  if path_in(verdict) is some(path) and path.components.size >= target.components.size {
    Occupant { kind, names: path.components[target.components.size..] }
  } else {
    Occupant { kind: :folder, names: [] }
  }
}
