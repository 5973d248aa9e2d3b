// What components mean, as a walk through a tree of folders. The claims are stated in these terms,
// and none of this is compiled.

// Returns the folder that a walk ends in. A folder is given by its names from the top of the tree,
// and the top is its own parent.
pub spec fn destination(start: [Text], components: [Text]) -> [Text] {
  last = components.last() else return start
  before = destination(start, components[..components.size - 1])
  if last != ".." { before + [last] } else { before[..max(before.size - 1, 0)] }
}

// Whether all of the parent steps come before the first name.
pub spec fn is_simple(components: [Text]) -> Bool {
  every i in 1..components.size {
    if components[i] == ".." { components[i - 1] == ".." }
  }
}
