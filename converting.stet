// Finding the components that a dialect would misread, and converting a path that has none.
part of purepath

// A component that a dialect would misread.
pub data Problem { component: Text, dialect: Dialect, flaw: Flaw }

Problem is Shown {
  fn text(self) -> Text {
    claim escaping.is_safe(result)

    system = match @dialect {
      :posix => "POSIX"
      :windows => "Windows"
    }

    escaping.escape("on {system}, \"{@component}\" {@flaw}")
  }
}

pub type ConvertError =
  | component(Problem)
  | root(Root)  // The target has no root that means the same.

ConvertError is Shown {
  fn text(self) -> Text {
    claim escaping.is_safe(result)

    match self {
      :component(problem) => "{problem}"
      :root(root) => escaping.escape("the other dialect has no root that means the same as {root}")
    }
  }
}

// Returns a Problem for each component that the dialect would misread, in order. The dialect can be
// the path's own, or one that it may be copied to.
pub fn PurePath.problems(self, dialect: Dialect) -> List<Problem> {
  claim result.map(problem => problem.component)
    == @components.filter(component => not is_flawless(dialect, component))
  claim every problem in result {
    problem.dialect == dialect and names.flaw_in(dialect, problem.component) == problem.flaw
  }

  @components.filter_map(component => problem_with(dialect, component))
}

// Returns the same path in another dialect, or fails if that would read it differently. Only a
// relative path can pass, since even /a isn't \a, which depends on the current drive.
pub fn PurePath.convert(self, target: Dialect) -> PurePath fails ConvertError {
  claim if succeeds {
    result.dialect == target and result.root == @root and result.components == @components
  }

  claim succeeds == (target == @dialect or (@root is :relative and are_portable(@components)))

  // The failure names a component that's at fault, whenever there is one.
  claim if target != @dialect and not are_portable(@components) {
    fails :component(problem)
      and @components.has(problem.component)
      and names.flaw_in(problem.dialect, problem.component) == problem.flaw
  }

  // Otherwise it names the root.
  claim if fails and are_portable(@components) { fails :root(root) and root == @root }

  if target == @dialect { return self }

  // The path's own dialect counts too. Windows reads "a." as "a", and POSIX wouldn't.
  if (@first_problem(target) else @first_problem(@dialect)) is some(problem) {
    fail :component(problem)
  }

  if @root is not :relative { fail :root(@root) }
  PurePath { dialect: target, root: :relative, components: @components }
}

fn PurePath.first_problem(self, dialect: Dialect) -> Problem? {
  claim match result {
    none => has_no_flaw(dialect, @components)
    some(problem) => is_problem_in(dialect, @components, problem)
      and first_flawed(dialect, @components) == problem.component
  }

  for component in @components {
    if problem_with(dialect, component) is some(problem) { return problem }
  }

  none
}

fn problem_with(dialect: Dialect, component: Str) -> Problem? {
  flaw = try names.flaw_in(dialect, component)
  Problem { component, dialect, flaw }
}
