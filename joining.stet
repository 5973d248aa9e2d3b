// Joining two paths.
part of purepath

// Returns where `other` leads if this path is the current folder. An absolute `other` replaces this
// path, and parent steps can leave it, so use `join_inside` for one that isn't trusted.
//
// If `other` is in another dialect it's converted first, which is the only way that this can fail.
pub fn PurePath.join(self, other: PurePath) -> PurePath fails ConvertError {
  joined = @join_as_written(other)

  // Windows doesn't follow the parent steps in a verbatim path, so they're followed here.
  if joined.is_verbatim { joined.simplify() } else { joined }
}

fn PurePath.join_as_written(self, other: PurePath) -> PurePath fails ConvertError {
  next = other.convert(@dialect)
  if continues(@root, next.root) {
    return PurePath { ..self, components: @components + next.components }
  }

  if next.root is :current_drive {
    return PurePath { ..self, root: top_of(@root), components: next.components }
  }

  next
}

// Whether a path with the root `next` goes on from the end of a path with the root `base`.
fn continues(base: Root, next: Root) -> Bool {
  next is :relative or (next is :drive_relative(letter) and roots.letter_of(base) == letter)
}

// Returns the root that \ means on Windows, when the current folder has the given root.
fn top_of(root: Root) -> Root {
  match root {
    :relative => :current_drive
    :drive_relative(letter) => :drive(letter)
    :slash | :current_drive | :drive(_) | :share(_) => root
  }
}
