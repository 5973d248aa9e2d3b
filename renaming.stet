// Searching for a number, so that a plan can keep a file whose name is taken.
part of purepath

type Number = Int where it >= 2

// Returns a file with the lowest number that's free, or none if that makes it too long. The earlier
// file that has its place is at `position`.
fn Planner.rename(edit self, file: Occupant, position: Size) -> Occupant? {
  spec other = (old @earlier)[position]

  proved require file.kind is :file and is_sound(@target.base.path.dialect, file)
  proved require @keep_both
    and position < @earlier.size
    and is_file_at(@matching, @earlier[position], file.names)

  claim @rules() == (old self).rules() and @earlier == old @earlier
  claim if survives_numbering(@matching) {
    result?.names == @rules().new_names(@earlier, :file, file.names, other)
  }

  claim if result is some(renamed) {
    renamed.kind is :file
      and is_sound(@target.base.path.dialect, renamed)
      and @limits.allow(@target.base.path, renamed.names)
      and (every earlier in @earlier { get_along(@matching, renamed, earlier) })
      and any number: Int {
        number >= 2 and renamed.names == numbered_beside(other, file.names, number)
      }
  }

  proof search_finds_lowest(@matching, @earlier, other, file)
  first = @next_numbers.get(position) else 2
  for number in first..Int.max_value() {
    invariant if survives_numbering(@matching) { is_used_below(@matching, @earlier, other, number) }

    renamed = @try_number(file, position, number) else continue

    // This number stays free if the file is refused, and a shorter spelling may still fit.
    @next_numbers[position] = number
    @limits.check(@target, renamed.names) catch _ { return none }
    return renamed
  }

  none
}

// Returns a file with this number, beside the earlier file at `position`, or none if that's taken.
fn Planner.try_number(self, file: Occupant, position: Size, number: Number) -> Occupant? {
  spec way = numbered_beside(@earlier[position], file.names, number)

  proved require file.kind is :file and is_sound(@target.base.path.dialect, file)
  proved require position < @earlier.size and is_file_at(@matching, @earlier[position], file.names)

  claim (result is not none) == is_free(@matching, @earlier, way)
  claim if result is some(renamed) {
    renamed.kind is :file
      and renamed.names == way
      and is_sound(@target.base.path.dialect, renamed)
      and every earlier in @earlier { get_along(@matching, renamed, earlier) }
  }

  numbered = file.with_number(number)
  proof numbering_is_sound(@target.base.path.dialect, file, number, numbered)
  proof spellings_share_numbers(@matching, @earlier, @earlier[position], file, number)
  proof folders_are_respelled(@matching, @earlier, position, file, number)
  Fit { spelled, obstacle } = @fit(numbered)
  if obstacle is none { spelled } else { none }
}

fn Occupant.with_number(self, number: Int) -> Occupant {
  require not @names.is_empty()

  claim result.kind == @kind and result.names == numbered_beside(self, @names, number)

  last = @names.size - 1
  Occupant { kind: @kind, names: @names[..last] + [numbering.with_number(@names[last], number)] }
}
