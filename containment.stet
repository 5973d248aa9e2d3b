// Checking that a path stays under a folder.
part of purepath

pub type NotInside =
  | escapes         // It reaches the base, and then a parent step leaves it.
  | outside         // It never reaches the base.
  | different_root  // It's on another drive or share, or only one of the two is relative.
  | different_dialect
  | component(Problem)  // It looks inside, but the system would misread this name.

NotInside is Shown {
  fn text(self) -> Text {
    claim escaping.is_safe(result)

    match self {
      :escapes => "the path escapes from the base by a parent step"
      :outside => "the path is outside the base"
      :different_root => "the path and the base have different roots"
      :different_dialect => "the path and the base are in different dialects"
      :component(problem) => "{problem}"
    }
  }
}

// Returns the way down from `base` to this path, which has no parent steps, or fails with the
// reason that the path doesn't stay under it. A base is under itself, and gives ".".
pub fn PurePath.relative_to(self, base: PurePath) -> PurePath fails NotInside {
  spec is_comparable = @dialect == base.dialect and roots.are_same(@root, base.root)

  claim if succeeds { is_comparable and result.dialect == @dialect }
  claim if succeeds { result.root is :relative and not result.components.has("..") }
  claim if succeeds { has_no_flaw(@dialect, result.components) }

  // `destination` takes each name as it's written, so it only says where a system would go if
  // neither path has a name that the system would misread.
  claim if succeeds { has_no_flaw(@dialect, base.components + @components) }

  // Whatever the current folder is, the path ends up in the base's folder and then these names.
  claim if succeeds {
    every start: [Text] {
      if can_start_in(@root, start) {
        are_alike(
          @dialect,
          destination(start, @components),
          destination(start, base.components) + result.components,
        )
      }
    }
  }

  // The verdict on any path, however it's spelled.
  claim if @dialect != base.dialect {
    fails :different_dialect
  } else if not is_comparable {
    fails :different_root
  } else if way_into(base, self) is some(count) {
    if climbs_out(@components[count..]) {
      fails :escapes
    } else if has_no_flaw(@dialect, base.components + @components) {
      succeeds and result.components == steps.resolved(@components[count..], false)
    } else {
      fails :component(problem) and is_problem_in(@dialect, base.components + @components, problem)
    }
  } else {
    fails :outside
  }

  claim if fails :component(problem) {
    first_flawed(@dialect, @components + base.components) == problem.component
  }

  if @dialect != base.dialect { fail :different_dialect }
  if not roots.are_same(@root, base.root) { fail :different_root }
  below = Base { path: base }.names_down(self, :root)

  spec way_in = way_into(base, self) else 0
  prove every start: [Text] {
    if can_start_in(@root, start) {
      are_alike(
        @dialect,
        destination(start, @components),
        destination(start, base.components) + below,
      )
    }
  } by {
    steps.ends_below(
      @dialect,
      start,
      base.components,
      @components[..way_in],
      @components[way_in..],
      roots.is_top(@root),
    )
  }

  PurePath { dialect: @dialect, root: :relative, components: below }
}

// An ordinary path under the base is never refused, whatever case its names have on Windows.
pub proof fn accepts_ordinary_paths(path: PurePath, base: PurePath) {
  spec count = base.components.size

  require path.dialect == base.dialect, roots.are_same(path.root, base.root)
  require not path.components.has(".."), has_no_flaw(path.dialect, path.components)
  require count <= path.components.size
  require are_alike(path.dialect, path.components[..count], base.components)

  claim path.relative_to(base).components == path.components[count..]

  steps.names_stay(path.components[count..], false)

  // The base has no flaw, since the path has each of its names.
  prove every i in 0..count { is_flawless(path.dialect, base.components[i]) } by {
    names.flaws_ignore_case(path.dialect, path.components[i], base.components[i])
  }
}

// Whether this path is `base`, or stays under it.
pub fn PurePath.is_inside(self, base: PurePath) -> Bool {
  claim result == (@relative_to(base) succeeds)

  _ = @relative_to(base) catch _ { return false }
  true
}

// Joins a path that isn't trusted, such as a name in an archive, and fails unless it stays under
// this one. The result is this path and then names with no flaw, so use it and not the original.
pub fn PurePath.join_inside(self, other: PurePath) -> PurePath fails NotInside {
  spec goes_on = goes_on_from(@root, other.root)
  spec converts = other.convert(@dialect) succeeds
  spec placed = if other.dialect == @dialect and other.root is :current_drive {
    PurePath { ..other, root: root_after(@root, other.root) }
  } else {
    other
  }

  claim if succeeds {
    result.dialect == @dialect
      and result.is_verbatim == @is_verbatim
      and result.root == @root
      and result.components.starts_with(@components)
      and not result.components[@components.size..].has("..")
      and has_no_flaw(@dialect, result.components)
  }

  // A path in the other dialect has to be relative, with names that both dialects read alike.
  claim if other.convert(@dialect) fails :component(problem) { fails :component(problem) }
  claim if other.convert(@dialect) fails :root(_) { fails :different_root }

  // In either dialect, a path that goes on from the base is put where its steps lead.
  claim if goes_on and converts {
    if climbs_out(other.components) {
      fails :escapes
    } else if has_no_flaw(@dialect, @components + other.components) {
      succeeds and result.components == @components + steps.resolved(other.components, false)
    } else {
      fails :component(problem) and is_problem_in(@dialect, @components + other.components, problem)
    }
  }

  claim if goes_on and converts and fails :component(problem) {
    first_flawed(@dialect, @components + other.components) == problem.component
  }

  // A path that starts somewhere else gets the verdict of `relative_to`.
  claim if other.dialect == @dialect and not goes_on {
    if placed.relative_to(self) returns below {
      succeeds and result.components == @components + below.components
    }
  }

  claim if other.dialect == @dialect and not goes_on and placed.relative_to(self) fails reason {
    fails reason
  }

  PurePath { ..self, components: @components + Base { path: self }.names_to_join(other) }
}

// Moves this path from under one folder to the same place under another, which may be in another
// dialect. It's the way to convert a path that has a root.
pub fn PurePath.rebase(self, from: PurePath, to: PurePath) -> PurePath fails NotInside {
  claim if @relative_to(from) fails reason { fails reason }

  // The names below `from` go below `to` unchanged, unless its dialect would misread one.
  claim if @relative_to(from) returns below {
    if has_no_flaw(to.dialect, to.components + below.components) {
      succeeds and result.components == to.components + below.components
    } else {
      fails :component(problem)
        and is_problem_in(to.dialect, to.components + below.components, problem)
    }
  }

  claim if succeeds {
    result.dialect == to.dialect and result.root == to.root and result.is_verbatim == to.is_verbatim
  }

  down = @relative_to(from)
  proof steps.names_stay(down.components, false)
  to.join_inside(down)
}

// How many of a path's components lead to the base: its own, or else the fewest that reach it.
spec fn way_into(base: PurePath, path: PurePath) -> Int? {
  if walks.starts_alike(base.dialect, path.components, base.components) {
    return base.components.size
  }

  from_top = roots.is_top(base.root)
  steps.first_arrival(
    base.dialect,
    path.components,
    steps.resolved(base.components, from_top),
    from_top,
  )
}
