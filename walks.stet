// What components mean, as a walk through a tree of folders. The claims are stated in these terms,
// and none of this is compiled.
import ./names { Dialect }

// Returns the folder that a walk ends in. A folder is given by its names from the top of the tree,
// and the top is its own parent.
pub spec fn destination(start: [Text], components: [Text]) -> [Text] {
  last = components.last() else return start
  before = destination(start, components[..components.size - 1])
  if last != ".." { before + [last] } else { before[..max(before.size - 1, 0)] }
}

// Whether all of the parent steps come before the first name.
pub spec fn is_simple(components: [Text]) -> Bool {
  every i in 1..components.size {
    if components[i] == ".." { components[i - 1] == ".." }
  }
}

// How many levels below its start a walk ends, in a tree with no top.
pub spec fn depth(components: [Text]) -> Int {
  components.size - 2 * components.count(component => component == "..")
}

// Whether a walk is ever above its start.
pub spec fn climbs_out(components: [Text]) -> Bool {
  any n in 0..=components.size { depth(components[..n]) < 0 }
}

// Whether two lists have the same components, in any ASCII case on Windows.
pub spec fn are_alike(dialect: Dialect, a: [Text], b: [Text]) -> Bool {
  a.size == b.size and every i in 0..a.size {
    if dialect is :posix { a[i] == b[i] } else { a[i].lower_ascii() == b[i].lower_ascii() }
  }
}

pub spec fn starts_alike(dialect: Dialect, components: [Text], prefix: [Text]) -> Bool {
  prefix.size <= components.size and are_alike(dialect, components[..prefix.size], prefix)
}

pub proof fn walks_add_up(start: [Text], first: [Text], second: [Text]) {
  claim destination(start, first + second) == destination(destination(start, first), second)
}

pub proof fn names_only_descend(start: [Text], components: [Text]) {
  require not components.has("..")

  claim destination(start, components) == start + components
}

pub proof fn alike_walks_end_alike(dialect: Dialect, start: [Text], a: [Text], b: [Text]) {
  require are_alike(dialect, a, b)

  claim are_alike(dialect, destination(start, a), destination(start, b))
}
