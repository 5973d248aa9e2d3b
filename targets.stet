// The folder that a plan puts its entries in.
part of purepath

// This keeps all that a plan needs to know of the folder, so that each entry costs only its own
// size, however long the folder's path is.
type Target {
  base: Base,
  length: Size,
  // This much of a longer path's text comes before its first name below the target.
  prefix_length: Size,
}
  claim @length == length_of(@base.path.dialect, spelling_of(@base.path))
  claim is_utf8(prefix_of(@base.path))
    and @prefix_length == length_of(@base.path.dialect, prefix_of(@base.path))

fn Target.new(path: PurePath) -> Target {
  claim result.base.path == path

  Target {
    base: Base.surveyed(path),
    length: length_in(path.dialect, path.text()),
    prefix_length: length_in(path.dialect, prefix_for_names(path)),
  }
}

// Returns the names that `join_inside` puts after the target, or fails as it does.
fn Target.names_below(self, other: PurePath) -> List<Text> fails NotInside {
  claim if @base.path.join_inside(other) returns joined {
    succeeds and joined.components == @base.path.components + result
  }

  claim if @base.path.join_inside(other) fails reason { fails reason }
  claim if succeeds {
    are_safe_names(@base.path.dialect, result)
      and has_no_flaw(@base.path.dialect, @base.path.components)
  }

  @base.names_to_join(other)
}

fn Target.with_names(self, below: [Text]) -> PurePath {
  proved require are_safe_names(@base.path.dialect, below)

  claim is_below(@base.path, below, result)
  claim spelling_of(result) == spelling_below(@base.path, below)

  // This runs for each accepted entry, and `+` would copy the list and then grow it.
  var components = List<Text>()
  components.reserve(@base.path.components.size + below.size)
  components.extend(@base.path.components)
  components.extend(below)
  PurePath { ..@base.path, components }
}

// Whether the path is written as the folder and then these names.
spec fn is_below(folder: PurePath, below: [Text], path: PurePath) -> Bool {
  path.dialect == folder.dialect
    and path.root == folder.root
    and path.is_verbatim == folder.is_verbatim
    and path.components == folder.components + below
}
