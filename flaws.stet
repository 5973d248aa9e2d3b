// How claims speak of the flaws in a list of components. None of this is compiled. AGENTS.md says
// which term to use.
part of purepath

spec fn has_no_flaw(dialect: Dialect, components: [Text]) -> Bool {
  every component in components { is_flawless(dialect, component) }
}

spec fn are_portable(components: [Text]) -> Bool {
  has_no_flaw(:posix, components) and has_no_flaw(:windows, components)
}

// Whether each of these is a name that leads one level down, and has no flaw.
spec fn are_safe_names(dialect: Dialect, below: [Text]) -> Bool {
  every name in below {
    is_one_component(dialect, name) and name != ".." and is_flawless(dialect, name)
  }
}

spec fn first_flawed(dialect: Dialect, components: [Text]) -> Text? {
  at = try components.find_where(component => not is_flawless(dialect, component))
  components[at]
}

// Whether the problem names one of the components, and a flaw that it has in the dialect.
spec fn is_problem_in(dialect: Dialect, components: [Text], problem: Problem) -> Bool {
  components.has(problem.component)
    and problem.dialect == dialect
    and names.flaw_in(dialect, problem.component) == problem.flaw
}
