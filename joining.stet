// Joining two paths.
part of purepath

// Returns where `other` leads if this path is the current folder. An absolute `other` replaces this
// path, and parent steps can leave it, so use `join_inside` for one that isn't trusted.
//
// If `other` is in another dialect it's converted first, which is the only way that this can fail.
pub fn PurePath.join(self, other: PurePath) -> PurePath fails ConvertError {
  joined = @join_as_written(other)

  // Windows doesn't follow the parent steps in a verbatim path, so they're followed here.
  if @is_verbatim and (continues(@root, other.root) or other.root is :current_drive) {
    return PurePath { ..joined.simplify(), is_verbatim: true }
  }

  joined
}

// This keeps every parent step, so it takes a verbatim base in its plain form.
fn PurePath.join_as_written(self, other: PurePath) -> PurePath fails ConvertError {
  next = other.convert(@dialect)
  if continues(@root, next.root) {
    return PurePath { dialect: @dialect, root: @root, components: @components + next.components }
  }

  if next.root is :current_drive { return PurePath { ..next, root: top_of(@root) } }

  next
}

// Whether a path with the root `next` goes on from the end of a path with the root `base`.
fn continues(base: Root, next: Root) -> Bool {
  next is :relative or (next is :drive_relative(letter) and roots.letter_of(base) == letter)
}

// Returns the root that \ means on Windows, when the current folder has the given root.
fn top_of(root: Root) -> Root {
  match root {
    :relative => :current_drive
    :drive_relative(letter) => :drive(letter)
    :slash | :current_drive | :drive(_) | :share(_) => root
  }
}
