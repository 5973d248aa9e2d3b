// Why the number that a search finds is right for the file, and in the earlier file's folder.
part of purepath

proof fn numbering_is_sound(dialect: Dialect, file: Occupant, number: Int, numbered: Occupant) {
  require file.kind is :file, is_sound(dialect, file), number >= 2
  require numbered.names == numbered_beside(file, file.names, number)

  claim is_sound(dialect, numbered)

  spec last = file.names.size - 1
  numbering.adds_no_flaw(dialect, file.names[last], number, numbered.names[last])
}

proof fn spellings_share_numbers(
  rule: Matching,
  earlier: [Occupant],
  other: Occupant,
  file: Occupant,
  number: Number,
) {
  spec is_free_here = is_free(rule, earlier, numbered_beside(other, file.names, number))

  require is_file_at(rule, other, file.names)

  claim is_free_here == is_free(rule, earlier, numbered_beside(file, file.names, number))
  claim if survives_numbering(rule) {
    is_free_here == is_free(rule, earlier, numbered_beside(other, other.names, number))
  }

  spec way = numbered_beside(other, file.names, number)
  one_place_is_free_or_not(rule, earlier, way, numbered_beside(file, file.names, number))

  // This is why all spellings of a name can go on from one number.
  if survives_numbering(rule) {
    spec last = way.size - 1
    matching.numbered_names_match(rule, file.names[last], other.names[last], number)
  }
}

proof fn one_place_is_free_or_not(rule: Matching, earlier: [Occupant], a: [Text], b: [Text]) {
  require a.size == b.size, meet(rule, a, b, a.size)

  claim is_free(rule, earlier, a) == is_free(rule, earlier, b)
}

proof fn folders_are_respelled(
  rule: Matching,
  earlier: [Occupant],
  position: Size,
  file: Occupant,
  number: Int,
) {
  require position < earlier.size, is_file_at(rule, earlier[position], file.names)
  require every i in 0..earlier.size {
    i == position or get_along(rule, earlier[position], earlier[i])
  }

  claim respelled(rule, earlier, :file, numbered_beside(file, file.names, number))
    == numbered_beside(earlier[position], file.names, number)

  spec way = numbered_beside(file, file.names, number)
  prove every at in 0..way.size - 1 {
    spelling_at(rule, earlier, :file, way, at) == earlier[position].names[at]
  } by {
    prove shares_folder(rule, :file, way, earlier[position], at + 1)
  }
}

// A search can skip the numbers that are used for the earlier file's spelling, and still find the
// lowest that's free for this one's.
proof fn search_finds_lowest(rule: Matching, earlier: [Occupant], other: Occupant, file: Occupant) {
  require is_file_at(rule, other, file.names)

  claim every number: Number {
    if survives_numbering(rule) {
      is_free(rule, earlier, numbered_beside(other, file.names, number))
        == is_free(rule, earlier, numbered_beside(other, other.names, number))
    }
  } by {
    // Names that match still match once they have the same number.
    spellings_share_numbers(rule, earlier, other, file, number)
  }

  claim every number in 2..Int.max_value() {
    if survives_numbering(rule)
        and is_used_below(rule, earlier, other, number)
        and is_free(rule, earlier, numbered_beside(other, file.names, number)) {
      lowest_free(rule, earlier, other, file.names) == number
    }
  } by {
    first_free_is_lowest(rule, earlier, other, file, number)
  }
}

proof fn first_free_is_lowest(
  rule: Matching,
  earlier: [Occupant],
  other: Occupant,
  file: Occupant,
  number: Int,
) {
  require survives_numbering(rule),
    is_file_at(rule, other, file.names),
    2 <= number < Int.max_value()
  require is_used_below(rule, earlier, other, number)
  require is_free(rule, earlier, numbered_beside(other, file.names, number))

  claim lowest_free(rule, earlier, other, file.names) == number

  prove every lower in 2..number {
    not is_free(rule, earlier, numbered_beside(other, file.names, lower))
  }

  prove range_list(0, Int.max_value())[number] == number
}
