// An index of the ways down to the places that a list of entries has taken. A way has a key for
// each of an entry's names below the target.

// A way has its first `depth` keys in common with the way at `position`.
pub data Overlap { position: Size, depth: Size }

// A folder is known by its depth and the first way that went through it. So a step holds just one
// key, and a deep way costs no more than its size.
data Step { from: Overlap, key: Text }

const top = Overlap { position: 0, depth: 0 }

pub type Places { first_to_take: Map<Step, Size>, pub readonly ways: ProofOnly<List<List<Text>>> }
  claim every step, position in @first_to_take { is_first_to_take(@ways, position, step) }
  claim every step: Step {
    every position in 0..@ways.size {
      if is_first(@ways, step.from) and takes(@ways, position, step) { @first_to_take.has(step) }
    }
  }

pub fn Places.new() -> Places {
  claim result.ways.size == 0

  Places { first_to_take: Map(), ways: proof_only([]) }
}

// Finds the earliest of the ways that have the most in common with this one, if any has anything.
pub fn Places.longest_overlap(self, way: [Text]) -> Overlap? {
  spec depth = result?.depth else 0

  claim if result is some(overlap) { overlap.depth > 0 and is_first_along(@ways, way, overlap) }
  claim every other in @ways { not agree(other, way, depth + 1) }

  var reached = top
  for at, key in way {
    // Each step leads to the index's name for the next place on the way.
    invariant reached.depth == at and is_first_along(@ways, way, reached)

    position = @first_to_take.get(Step { from: reached, key }) else break
    reached = Overlap { position, depth: reached.depth + 1 }
  }

  if reached.depth > 0 { reached } else { none }
}

// Records the way of the next entry, which is at `position`. AGENTS.md says why it can't be `pub`.
internal fn Places.add(edit self, position: Size, way: [Text]) {
  proved require position == @ways.size

  claim @ways == old @ways + [way]

  @ways = proof_only(@ways + [way])
  var reached = top
  for at, key in way {
    invariant reached.depth == at and is_first_along(@ways, way, reached)
    invariant every step, first in @first_to_take { is_first_to_take(@ways, first, step) }
    invariant every step: Step {
      every i in 0..@ways.size {
        if is_first(@ways, step.from)
            and takes(@ways, i, step)
            and (i < position or step.from.depth < at) {
          @first_to_take.has(step)
        }
      }
    }

    next = Step { from: reached, key }
    prove is_first(@ways, next.from)
    prove every i in 0..@ways.size { takes(@ways, i, next) == agree(@ways[i], way, at + 1) }
    first = @first_to_take.get_or_insert(next, position)
    reached = Overlap { position: first, depth: reached.depth + 1 }
  }
}

// Whether two ways have their first `depth` keys in common.
pub spec fn agree(a: [Text], b: [Text], depth: Int) -> Bool {
  depth <= a.size and depth <= b.size and every i in 0..depth { a[i] == b[i] }
}

// Whether the overlap names the earliest of the ways that agree with this one to its depth.
pub spec fn is_first_along(ways: [[Text]], way: [Text], overlap: Overlap) -> Bool {
  if overlap.depth == 0 { return overlap.position == 0 }
  overlap.position < ways.size
    and agree(ways[overlap.position], way, overlap.depth)
    and every i in 0..overlap.position { not agree(ways[i], way, overlap.depth) }
}

// Whether this is how the index knows a folder.
spec fn is_first(ways: [[Text]], folder: Overlap) -> Bool {
  if folder.depth == 0 { return folder.position == 0 }
  folder.position < ways.size and is_first_along(ways, ways[folder.position], folder)
}

spec fn takes(ways: [[Text]], position: Int, step: Step) -> Bool {
  0 <= position < ways.size
    and step.from.position < ways.size
    and agree(ways[position], ways[step.from.position], step.from.depth)
    and step.from.depth < ways[position].size
    and ways[position][step.from.depth] == step.key
}

spec fn is_first_to_take(ways: [[Text]], position: Int, step: Step) -> Bool {
  takes(ways, position, step) and every i in 0..position { not takes(ways, i, step) }
}
