// Following a list of components, where ".." is a step to the parent.
import ./names { Dialect }

// Returns the components without the names that a parent step cancels. With `from_top`, they start
// in a folder that's its own parent, so a step above it is dropped. Otherwise that step is kept.
pub fn resolve(components: [Text], from_top: Bool) -> List<Text> {
  var trail = List<Text>()
  for component in components { follow(edit trail, component, from_top) }
  trail
}

// Returns how many of the components it takes to first reach a folder, or none if they never do.
// The folder has to be resolved already.
pub fn arrival(dialect: Dialect, components: [Text], folder: [Text], from_top: Bool) -> Size? {
  if folder.is_empty() { return 0 }

  // `matched` counts the names that the trail and the folder start with in common. Keeping it saves
  // comparing the whole of both after each step.
  var trail = List<Text>(), matched = 0
  for at, component in components {
    follow(edit trail, component, from_top)
    matched = min(matched, trail.size)
    if trail.size == matched + 1 and names.are_same(dialect, trail[matched], folder[matched]) {
      matched += 1
    }

    if matched == folder.size { return at + 1 }
  }

  none
}

fn follow(edit trail: List<Text>, component: Str, from_top: Bool) {
  if component == ".." and trail.last() is some(last) and last != ".." {
    _ = trail.pop()
  } else if component != ".." or not from_top {
    trail.push(component)
  }
}
