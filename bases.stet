// Joining many paths inside one folder.
part of purepath

// `join_inside` goes over the whole folder on each call, even to refuse a short path. This keeps
// what it would work out, so that each path costs only its own size.
type Base {
  path: PurePath,
  resolved: List<Text>,
  problem: Problem?,
  length: Size,
  prefix_length: Size,  // This much of a longer path's text comes before the names below the base.
}
  claim @resolved == steps.resolved(@path.components, roots.is_top(@path.root))
  claim @problem == @path.first_problem(@path.dialect)
  claim @length == length_of(@path.dialect, spelling_of(@path))
  claim is_utf8(prefix_of(@path)) and @prefix_length == length_of(@path.dialect, prefix_of(@path))

fn Base.new(path: PurePath) -> Base {
  claim result.path == path

  Base {
    path,
    resolved: path.simplify().components,
    problem: path.first_problem(path.dialect),
    length: length_in(path.dialect, path.text()),
    prefix_length: length_in(path.dialect, prefix_for_names(path)),
  }
}

// Returns the names that `join_inside` puts after the base, or fails as it does.
fn Base.names_below(self, other: PurePath) -> List<Text> fails NotInside {
  claim if @path.join_inside(other) returns joined {
    succeeds and joined.components == @path.components + result
  }

  claim if @path.join_inside(other) fails reason { fails reason }
  claim if succeeds {
    are_plain(@path.dialect, result) and has_no_flaw(@path.dialect, @path.components)
  }

  next = other.convert(@path.dialect) catch e {
    match e {
      :component(problem) => fail :component(problem)
      :root(_) => fail :different_root
    }
  }

  goes_on = continues(@path.root, next.root)
  way_in = if goes_on { 0 } else { @way_in(next) }
  below = steps.resolve(next.components[way_in..], false)
  proof steps.climbing_shows_first(next.components[way_in..])
  if below.first() is some("..") { fail :escapes }

  // The base's components come first in a path that goes on from it.
  if goes_on and @problem is some(problem) { fail :component(problem) }
  if next.first_problem(@path.dialect) is some(problem) { fail :component(problem) }
  if @problem is some(problem) { fail :component(problem) }
  below
}

// Returns how many components it takes to reach the base, for a path that doesn't go on from it.
fn Base.way_in(self, other: PurePath) -> Size fails NotInside {
  from_top = roots.is_top(@path.root)
  has_same_root = if other.root is :current_drive {
    from_top
  } else {
    roots.are_same(other.root, @path.root)
  }

  if not has_same_root { fail :different_root }
  if steps.starts_with(@path.dialect, other.components, @path.components) {
    return @path.components.size
  }

  steps.arrival(@path.dialect, other.components, @resolved, from_top) else fail :outside
}

fn Base.with_names(self, below: [Text]) -> PurePath {
  proved require are_plain(@path.dialect, below)

  claim is_below(@path, below, result)
  claim spelling_of(result) == spelling_below(@path, below)

  PurePath { ..@path, components: @path.components + below }
}

// Whether the path is written as the folder and then these names.
spec fn is_below(folder: PurePath, below: [Text], path: PurePath) -> Bool {
  path.dialect == folder.dialect
    and path.root == folder.root
    and path.is_verbatim == folder.is_verbatim
    and path.components == folder.components + below
}

// Whether each of these is a name that leads one level down, and has no flaw.
spec fn are_plain(dialect: Dialect, below: [Text]) -> Bool {
  every name in below {
    is_one_component(dialect, name) and name != ".." and names.is_plain_name(dialect, name)
  }
}
