// Paths, entries and verdicts for the other tests to use.
import purepath {
  Clash, ClashKind, Dialect, Entry, LongName, LongPath, PurePath, Renaming, Verdict, parse,
}

// Returns every text that's made of up to `most` pieces.
pub fn texts_of(pieces: [Str], most: Int) -> List<Text> {
  var texts: List<Text> = [""], longest: List<Text> = [""]
  for _ in 0..most {
    longest = longest.flat_map(text => pieces.map(piece => text + piece))
    texts.extend(longest)
  }

  texts
}

// Returns the paths that are one of the roots and then up to `most` steps.
pub fn paths_of(dialect: Dialect, roots: [Str], steps: [Str], most: Int) -> List<PurePath> {
  var paths = List<PurePath>()
  for root in roots {
    for rest in texts_of(steps, most) {
      paths.push(parse(dialect, root + rest) catch _ { continue })
    }
  }

  paths
}

// Returns the paths among the short texts that are made of the awkward characters.
pub fn awkward_paths(dialect: Dialect) -> List<PurePath> {
  paths_of(dialect, [""], [`\`, "/", ".", "..", "c", ":", "??", " ", "nul"], 5)
}

pub fn posix(text: Str) -> PurePath {
  parse(:posix, text) catch e { panic("{e}") }
}

pub fn windows(text: Str) -> PurePath {
  parse(:windows, text) catch e { panic("{e}") }
}

pub fn file(text: Str) -> Entry { Entry { path: posix(text), kind: :file } }
pub fn folder(text: Str) -> Entry { Entry { path: posix(text), kind: :folder } }
pub fn files(texts: [Str]) -> List<Entry> { texts.map(file) }

pub fn accepts_all(verdicts: [Verdict]) -> Bool { verdicts.all(verdict => verdict is :accepted(_)) }

pub fn renamed(path: PurePath, position: Size) -> Verdict { :renamed(Renaming { path, position }) }

pub fn clash(kind: ClashKind, position: Size, path: PurePath) -> Verdict {
  :refused(:clash(Clash { kind, position, path: Frozen.of(path) }))
}

pub fn long_name(name: Str, length: Int, limit: Size) -> Verdict {
  :refused(:name_too_long(LongName { name, length, limit }))
}

pub fn long_path(length: Int, limit: Size) -> Verdict {
  :refused(:path_too_long(LongPath { length, limit }))
}
