// Which names a file system would keep in one place. Containment has its own rule, in names.stet,
// since it has to be sure that two names are the same, and a plan that they differ.
import unicode
import ./names { Dialect }

pub type Matching = exact | simple_case | loose

pub table for_target(dialect: Dialect, is_loose: Bool) -> Matching {
  :windows | _     => :simple_case
  :posix   | true  => :loose
  :posix   | false => :exact
}

pub fn Matching.keys(self, components: [Text]) -> List<Text> { components.map(name => @key(name)) }

// Two names match if they have the same key.
fn Matching.key(self, name: Str) -> Text {
  match self {
    :exact => name
    :simple_case => unicode.fold_simple(name)
    :loose => unicode.nfd(unicode.fold_full(unicode.nfd(name)))
  }
}
