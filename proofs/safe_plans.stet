// Why a plan that follows its rules does no harm.
part of purepath

proof fn safe_names_make_safe_path(rules: Rules, below: [Text], path: PurePath) {
  require is_below(rules.target, below, path), are_safe_names(path.dialect, below)
  require has_no_flaw(path.dialect, rules.target.components),
    rules.limits.allow(rules.target, below)

  claim rules.is_safe_to_follow(:accepted(path))

  spelling_extends(rules.target, below, path)
  steps.names_stay(below, false)
}

proof fn files_are_apart(planner: Planner, entries: [Entry], verdicts: [Verdict]) {
  spec rules = planner.rules()

  require verdicts.size == entries.size,
    planner.earlier == occupants(rules.target, entries, verdicts)
  require every verdict in verdicts { rules.is_safe_to_follow(verdict) }

  claim rules.keep_files_apart(entries, verdicts)

  prove every i in 0..entries.size {
    every j in 0..entries.size {
      if i != j
          and entries[i].kind is :file
          and path_in(verdicts[i]) is some(file)
          and path_in(verdicts[j]) is some(other) {
        not meet(rules.matching, file.components, other.components, file.components.size)
      }
    }
  } by {
    prove get_along(rules.matching, planner.earlier[i], planner.earlier[j])
  }
}
