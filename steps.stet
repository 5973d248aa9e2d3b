// Following a list of components, where ".." is a step to the parent.
import ./names { Dialect }
import ./walks { are_alike, climbs_out, depth, destination, is_simple }

// Returns the components without the names that a parent step cancels. With `from_top`, they start
// in a folder that's its own parent, so a step above it is dropped. Otherwise that step is kept.
pub fn resolve(components: [Text], from_top: Bool) -> List<Text> {
  claim result == resolved(components, from_top)

  var trail = List<Text>()
  for component in components { follow(edit trail, component, from_top) }

  trail
}

// Whether the first components are those of `prefix`, as the dialect compares names.
pub fn starts_with(dialect: Dialect, components: [Text], prefix: [Text]) -> Bool {
  claim result == walks.starts_alike(dialect, components, prefix)

  prefix.size <= components.size
    and every i in 0..prefix.size { names.are_same(dialect, components[i], prefix[i]) }
}

// Returns how many of the components it takes to first reach a folder, or none if they never do.
// The folder has to be resolved already.
pub fn arrival(dialect: Dialect, components: [Text], folder: [Text], from_top: Bool) -> Size? {
  claim result == first_arrival(dialect, components, folder, from_top)

  if folder.is_empty() { return 0 }

  // `matched` counts the names that the trail and the folder start with in common. Keeping it saves
  // comparing the whole of both after each step.
  var trail = List<Text>(), matched = 0
  for at, component in components {
    invariant trail == resolved(components[..at], from_top)
    invariant 0 <= matched < folder.size and matched <= trail.size
    invariant are_alike(dialect, trail[..matched], folder[..matched])
    invariant trail.size == matched or not are_alike(dialect, [trail[matched]], [folder[matched]])
    invariant every count in 0..=at {
      not are_alike(dialect, resolved(components[..count], from_top), folder)
    }

    // A name is compared as it's entered, and not again when a parent step comes back to it.
    was_on_the_way = trail.size == matched
    follow(edit trail, component, from_top)
    matched = min(matched, trail.size)
    if was_on_the_way
        and trail.size > matched
        and names.are_same(dialect, component, folder[matched]) {
      matched += 1
    }

    if matched == folder.size { return at + 1 }
  }

  none
}

fn follow(edit trail: List<Text>, component: Str, from_top: Bool) {
  if component == ".." and trail.last() is some(last) and last != ".." {
    _ = trail.pop()
  } else if component != ".." or not from_top {
    trail.push(component)
  }
}

// What `resolve` returns, for the proofs.
pub spec fn resolved(components: [Text], from_top: Bool) -> [Text] {
  claim is_simple(result)
  claim if from_top { not result.has("..") }
  claim every component in result { components.has(component) }

  last = components.last() else return []
  before = resolved(components[..components.size - 1], from_top)
  if last != ".." { return before + [last] }
  if before.size > 0 and before[before.size - 1] != ".." { return before[..before.size - 1] }
  if from_top { before } else { before + [last] }
}

// What `arrival` returns, for the proofs.
pub spec fn first_arrival(
  dialect: Dialect,
  components: [Text],
  folder: [Text],
  from_top: Bool,
) -> Int? {
  claim if result is some(count) {
    0 <= count <= components.size
      and are_alike(dialect, resolved(components[..count], from_top), folder)
  }

  claim every count in 0..(result else components.size + 1) {
    not are_alike(dialect, resolved(components[..count], from_top), folder)
  } by {
    prove range_list(0, components.size + 1)[count] == count
  }

  range_list(0, components.size + 1)
    .find_where(count => are_alike(dialect, resolved(components[..count], from_top), folder))
}

pub proof fn names_stay(components: [Text], from_top: Bool) {
  require not components.has("..")

  claim resolved(components, from_top) == components and not climbs_out(components)
}

pub proof fn resolving_keeps_destination(start: [Text], components: [Text], from_top: Bool) {
  require if from_top { start.size == 0 }

  claim destination(start, resolved(components, from_top)) == destination(start, components)
}

pub proof fn alike_walks_resolve_alike(dialect: Dialect, a: [Text], b: [Text], from_top: Bool) {
  require are_alike(dialect, a, b)

  claim are_alike(dialect, resolved(a, from_top), resolved(b, from_top))
}

// A walk that's ever above its start resolves to one that begins with a parent step.
pub proof fn climbing_shows_first(components: [Text]) {
  spec trail = resolved(components, false)

  claim climbs_out(components) == (trail.size > 0 and trail[0] == "..")
  claim if not climbs_out(components) { trail.size == depth(components) and not trail.has("..") }
}

// A walk that reaches the base, and then doesn't climb out, ends below it.
pub proof fn ends_below(
  dialect: Dialect,
  start: [Text],
  base: [Text],
  way_in: [Text],
  rest: [Text],
  from_top: Bool,
) {
  spec below = resolved(rest, false)

  require if from_top { start.size == 0 }
  require are_alike(dialect, resolved(way_in, from_top), resolved(base, from_top))
  require not below.has("..")

  claim are_alike(dialect, destination(start, way_in + rest), destination(start, base) + below)

  // The way in and the base end alike, since their resolved forms do.
  resolving_keeps_destination(start, way_in, from_top)
  resolving_keeps_destination(start, base, from_top)
  walks.alike_walks_end_alike(dialect, start, resolved(way_in, from_top), resolved(base, from_top))

  // From there, the rest only goes down.
  spec reached = destination(start, way_in)
  walks.walks_add_up(start, way_in, rest)
  resolving_keeps_destination(reached, rest, false)
  walks.names_only_descend(reached, below)
}
