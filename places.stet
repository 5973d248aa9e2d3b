// An index of the ways down to the places that a list of entries has taken. A way has a key for
// each of an entry's names below the target.

// A way has its first `depth` keys in common with the way at `position`.
pub data Overlap { position: Size, depth: Size }

// A folder is known by its depth and the first way that went through it. So a step holds just one
// key, and a deep way costs no more than its size.
data Step { from: Overlap, key: Text }

const top = Overlap { position: 0, depth: 0 }

pub type Places { first_to_take: Map<Step, Size> }

pub fn Places.new() -> Places { Places { first_to_take: Map() } }

// Finds the earliest of the ways that have the most in common with this one, if any has anything.
pub fn Places.longest_overlap(self, way: [Text]) -> Overlap? {
  var reached = top
  for key in way {
    position = @first_to_take.get(Step { from: reached, key }) else break
    reached = Overlap { position, depth: reached.depth + 1 }
  }

  if reached.depth > 0 { reached } else { none }
}

// Records the way of the next entry, which is at `position`.
pub fn Places.add(edit self, position: Size, way: [Text]) {
  var reached = top
  for key in way {
    first = @first_to_take.get_or_insert(Step { from: reached, key }, position)
    reached = Overlap { position: first, depth: reached.depth + 1 }
  }
}
