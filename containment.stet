// Checking that a path stays under a folder.
part of purepath

pub type NotInside =
  | escapes         // It reaches the base, and then a parent step leaves it.
  | outside         // It never reaches the base.
  | different_root  // It's on another drive or share, or only one of the two is relative.
  | different_dialect
  | component(Problem)  // It looks inside, but the system wouldn't read this as a plain name.

NotInside is Shown {
  fn text(self) -> Text {
    match self {
      :escapes => "the path escapes from the base by a parent step"
      :outside => "the path is outside the base"
      :different_root => "the path and the base have different roots"
      :different_dialect => "the path and the base are in different dialects"
      :component(problem) => "{problem}"
    }
  }
}

// Returns the way down from `base` to this path, which has no parent steps, or fails with the
// reason that the path doesn't stay under it. A base is under itself, and gives ".".
pub fn PurePath.relative_to(self, base: PurePath) -> PurePath fails NotInside {
  if @dialect != base.dialect { fail :different_dialect }
  if not roots.are_same(@root, base.root) { fail :different_root }
  start = @arrival_at(base) else fail :outside

  // Since this isn't resolved from the top, any step above the base is kept, and comes first.
  below = steps.resolve(@components[start..], false)
  if below.first() is some("..") { fail :escapes }

  // C:\a\NUL is a device, and a zero byte or a trailing space can disguise a parent step.
  if @first_problem(@dialect) is some(problem) { fail :component(problem) }
  PurePath { dialect: @dialect, root: :relative, components: below }
}

// Whether this path is `base`, or stays under it.
pub fn PurePath.is_inside(self, base: PurePath) -> Bool {
  _ = @relative_to(base) catch _ { return false }
  true
}

// Joins a path that isn't trusted, such as a name in an archive, and fails unless it stays under
// this one. The result is this path followed by plain names, so use it in place of the original.
pub fn PurePath.join_inside(self, other: PurePath) -> PurePath fails NotInside {
  joined = @join_as_written(other) catch e {
    match e {
      :component(problem) => fail :component(problem)
      :root(_) => fail :different_root
    }
  }

  PurePath { ..self, components: @components + joined.relative_to(self).components }
}

// Moves this path from under one folder to the same place under another, which may be in another
// dialect. It's the way to convert a path that has a root.
pub fn PurePath.rebase(self, from: PurePath, to: PurePath) -> PurePath fails NotInside {
  to.join_inside(@relative_to(from))
}

// Returns how many of this path's components it takes to reach `base`.
fn PurePath.arrival_at(self, base: PurePath) -> Size? {
  // The parent steps that a base is written with, as in /a/../a, aren't an escape from it.
  if @components.starts_with(base.components) { return base.components.size }
  steps.arrival(@dialect, @components, base.simplify().components, roots.is_top(@root))
}
