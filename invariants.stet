// The terms in which the planner's claims say what it knows between entries. None of this is
// compiled.
part of purepath

spec fn Planner.rules(self) -> Rules {
  Rules { target: @target.base.path, matching: @matching, limits: @limits, keep_both: @keep_both }
}

// Whether none of a file's numbers below `next` is free.
spec fn is_used_below(rule: Matching, earlier: [Occupant], file: Occupant, next: Int) -> Bool {
  every number in 2..next {
    not is_free(rule, earlier, numbered_beside(file, file.names, number))
  }
}

spec fn is_sound(dialect: Dialect, occupant: Occupant) -> Bool {
  are_safe_names(dialect, occupant.names) and (occupant.kind is :folder or occupant.names.size > 0)
}

spec fn are_keys(rule: Matching, way: [Text], below: [Text]) -> Bool {
  way.size == below.size and every i in 0..way.size { way[i] == key_of(rule, below[i]) }
}

// Whether two entries don't clash, and spell each folder that they share alike.
spec fn get_along(rule: Matching, a: Occupant, b: Occupant) -> Bool {
  clash_with(rule, a.kind, a.names, b) is none and every at in 0..a.names.size {
    if meet(rule, a.names, b.names, at + 1) { a.names[at] == b.names[at] }
  }
}
