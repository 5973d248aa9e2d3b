// Joining two paths.
part of purepath

// Returns where `other` leads if this path is the current folder. An absolute `other` replaces this
// path, and parent steps can leave it, so use `join_inside` for one that isn't trusted.
//
// If `other` is in another dialect it's converted first, which is the only way that this can fail.
pub fn PurePath.join(self, other: PurePath) -> PurePath fails ConvertError {
  spec goes_on = goes_on_from(@root, other.root)
  spec written = if goes_on { @components + other.components } else { other.components }

  claim succeeds == (other.convert(@dialect) succeeds)
  claim if other.convert(@dialect) fails error { fails error }

  // A path that goes on from this one, or from its top, keeps all of its steps.
  claim if succeeds and (goes_on or other.root is :current_drive) {
    result.dialect == @dialect
      and result.is_verbatim == @is_verbatim
      and result.root == root_after(@root, other.root)
      and result.components == if @is_verbatim { steps.resolved(written, true) } else { written }
  }

  // Any other replaces this one.
  claim if succeeds and not goes_on and other.root is not :current_drive { result == other }

  // It ends where going to this path and then to the other would, whatever the current folder is.
  claim if succeeds and goes_on {
    every start: [Text] {
      if can_start_in(@root, start) {
        destination(start, result.components)
          == destination(destination(start, @components), other.components)
      }
    }
  }

  joined = @join_as_written(other)
  prove every start: [Text] {
    destination(start, @components + other.components)
      == destination(destination(start, @components), other.components)
  } by {
    walks.walks_add_up(start, @components, other.components)
  }

  // Windows doesn't follow the parent steps in a verbatim path, so they're followed here.
  if @is_verbatim and (continues(@root, other.root) or other.root is :current_drive) {
    return PurePath { ..joined.simplify(), is_verbatim: true }
  }

  joined
}

// This keeps every parent step, so it takes a verbatim base in its plain form.
fn PurePath.join_as_written(self, other: PurePath) -> PurePath fails ConvertError {
  next = other.convert(@dialect)
  if continues(@root, next.root) {
    return PurePath { dialect: @dialect, root: @root, components: @components + next.components }
  }

  if next.root is :current_drive { return PurePath { ..next, root: top_of(@root) } }

  next
}

// Whether a path with the root `next` goes on from the end of a path with the root `base`.
fn continues(base: Root, next: Root) -> Bool {
  next is :relative or (next is :drive_relative(letter) and roots.letter_of(base) == letter)
}

// Returns the root that \ means on Windows, when the current folder has the given root.
fn top_of(root: Root) -> Root {
  match root {
    :relative => :current_drive
    :drive_relative(letter) => :drive(letter)
    :slash | :current_drive | :drive(_) | :share(_) => root
  }
}

// Windows's rules for a join, for the claims. Keep them apart from the code above.
spec fn goes_on_from(base: Root, next: Root) -> Bool {
  match (base, next) {
    (_, :relative) => true
    (:drive(here) | :drive_relative(here), :drive_relative(there)) => here == there
    else => false
  }
}

spec fn root_after(base: Root, next: Root) -> Root {
  match (base, next) {
    (:drive(letter) | :drive_relative(letter), :current_drive) => :drive(letter)
    (:share(_), :current_drive) => base
    else => if goes_on_from(base, next) { base } else { next }
  }
}
