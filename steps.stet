// Following a list of components, where ".." is a step to the parent.

// Returns the components without the names that a parent step cancels. With `from_top`, they start
// in a folder that's its own parent, so a step above it is dropped. Otherwise that step is kept.
pub fn resolve(components: [Text], from_top: Bool) -> List<Text> {
  var trail = List<Text>()
  for component in components { follow(edit trail, component, from_top) }
  trail
}

fn follow(edit trail: List<Text>, component: Str, from_top: Bool) {
  if component == ".." and trail.last() is some(last) and last != ".." {
    _ = trail.pop()
  } else if component != ".." or not from_top {
    trail.push(component)
  }
}
