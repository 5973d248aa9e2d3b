// Following a list of components, where ".." is a step to the parent.
import ./names { Dialect }
import ./walks { destination, is_simple }

// Returns the components without the names that a parent step cancels. With `from_top`, they start
// in a folder that's its own parent, so a step above it is dropped. Otherwise that step is kept.
pub fn resolve(components: [Text], from_top: Bool) -> List<Text> {
  claim result == resolved(components, from_top)

  var trail = List<Text>()
  for at, component in components {
    invariant trail == resolved(components[..at], from_top)

    follow(edit trail, component, from_top)
  }

  trail
}

// Returns how many of the components it takes to first reach a folder, or none if they never do.
// The folder has to be resolved already.
pub fn arrival(dialect: Dialect, components: [Text], folder: [Text], from_top: Bool) -> Size? {
  if folder.is_empty() { return 0 }

  // `matched` counts the names that the trail and the folder start with in common. Keeping it saves
  // comparing the whole of both after each step.
  var trail = List<Text>(), matched = 0
  for at, component in components {
    follow(edit trail, component, from_top)
    matched = min(matched, trail.size)
    if trail.size == matched + 1 and names.are_same(dialect, trail[matched], folder[matched]) {
      matched += 1
    }

    if matched == folder.size { return at + 1 }
  }

  none
}

fn follow(edit trail: List<Text>, component: Str, from_top: Bool) {
  if component == ".." and trail.last() is some(last) and last != ".." {
    _ = trail.pop()
  } else if component != ".." or not from_top {
    trail.push(component)
  }
}

pub spec fn resolved(components: [Text], from_top: Bool) -> [Text] {
  claim is_simple(result)
  claim if from_top { not result.has("..") }
  claim every component in result { components.has(component) }

  last = components.last() else return []
  before = resolved(components[..components.size - 1], from_top)
  if last != ".." { return before + [last] }
  if before.size > 0 and before[before.size - 1] != ".." { return before[..before.size - 1] }
  if from_top { before } else { before + [last] }
}

pub proof fn resolving_keeps_destination(start: [Text], components: [Text], from_top: Bool) {
  require if from_top { start.size == 0 }

  claim destination(start, resolved(components, from_top)) == destination(start, components)
}
