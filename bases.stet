// The steps of a containment check, which a single check and a plan both go through.
part of purepath

// A folder that paths have to stay under.
type Base { path: read PurePath, survey: Survey? = none }
  claim if @survey is some(survey) {
    survey.resolved == steps.resolved(@path.components, roots.is_top(@path.root))
      and survey.problem == @path.first_problem(@path.dialect)
  }

// What it takes a pass over the whole base to find out. A single check goes without a survey, since
// it often has its answer before it needs either of these.
data Survey { resolved: List<Text>, problem: Problem? }

// Returns a base for many checks, which then cost only the size of the paths that are checked.
fn Base.surveyed(path: PurePath) -> Base {
  claim result.path == path

  survey = Survey {
    resolved: path.simplify().components,
    problem: path.first_problem(path.dialect),
  }

  Base { path, survey }
}

// Returns the names that lead down from the base to where a join would put the other path. It's
// inline because a plan calls it for each entry.
inline fn Base.names_to_join(self, other: PurePath) -> List<Text> fails NotInside {
  next = other.convert(@path.dialect) catch e {
    match e {
      :component(problem) => fail :component(problem)
      :root(_) => fail :different_root
    }
  }

  if continues(@path.root, next.root) { return @names_down(next, :base) }

  // A join puts \b on the base's own drive or share, so any base that starts at a top will do.
  has_same_root = if next.root is :current_drive {
    roots.is_top(@path.root)
  } else {
    roots.are_same(next.root, @path.root)
  }

  if not has_same_root { fail :different_root }
  @names_down(next, :root)
}

// Where a path's first component is: in the base itself, or in the base's root.
type Start = base | root

// Follows a path in the base's dialect, and returns the names that lead down from the base to where
// it ends.
fn Base.names_down(self, other: PurePath, start: Start) -> List<Text> fails NotInside {
  way_in = match start {
    :base => 0
    :root => @way_in(other) else fail :outside
  }

  // Since this isn't resolved from the top, any step above the base is kept, and comes first.
  below = steps.resolve(other.components[way_in..], false)
  proof steps.climbing_shows_first(other.components[way_in..])
  if below.first() is some("..") { fail :escapes }

  // C:\a\NUL is a device, and a zero byte or a trailing space can disguise a parent step. For a
  // path that starts in the base, the base's components come first.
  first_problem = match start {
    :base => @problem() else other.first_problem(@path.dialect)
    :root => other.first_problem(@path.dialect) else @problem()
  }

  if first_problem is some(problem) { fail :component(problem) }
  below
}

// Returns how many of a path's components it takes to reach the base from its root.
fn Base.way_in(self, other: PurePath) -> Size? {
  claim result == way_into(@path, other)
  claim if other.components.starts_with(@path.components) { result == @path.components.size }
  claim if result is some(count) {
    count <= other.components.size
      and are_alike(
        @path.dialect,
        steps.resolved(other.components[..count], roots.is_top(@path.root)),
        steps.resolved(@path.components, roots.is_top(@path.root)),
      )
  }

  from_top = roots.is_top(@path.root)

  // The parent steps that a base is written with, as in /a/../a, aren't an escape from it.
  if steps.starts_with(@path.dialect, other.components, @path.components) {
    proof steps.alike_walks_resolve_alike(
      @path.dialect,
      other.components[..@path.components.size],
      @path.components,
      from_top,
    )
    return @path.components.size
  }

  match @survey {
    some(survey) => steps.arrival(@path.dialect, other.components, survey.resolved, from_top)
    none => steps.arrival(
      @path.dialect,
      other.components,
      steps.resolve(@path.components, from_top),
      from_top,
    )
  }
}

fn Base.problem(self) -> Problem? {
  claim result == @path.first_problem(@path.dialect)

  if @survey is some(survey) { survey.problem } else { @path.first_problem(@path.dialect) }
}
