// Holding the paths in a plan to the caller's limits on length.
part of purepath

data Limits { longest_name: Size?, longest_path: Size? }

// Fails if the path that has these names below the target is too long, or one of them is.
fn Limits.check(self, target: Target, below: [Text]) fails Refusal {
  claim succeeds == @allow(target.base.path, below)
  claim if fails refusal { @are_broken_as(target.base.path, below, refusal) }

  dialect = target.base.path.dialect
  if @longest_name is some(limit) {
    if below.first_where(name => length_in(dialect, name) > limit) is some(name) {
      fail :name_too_long(LongName { name, length: length_in(dialect, name), limit })
    }
  }

  if @longest_path is some(limit) {
    length = target.length_with(below)
    if length > limit { fail :path_too_long(LongPath { length, limit }) }
  }
}

// Returns the length of the path that has these names below the target, without building it.
fn Target.length_with(self, below: [Text]) -> Int {
  claim result == length_of(@base.path.dialect, spelling_below(@base.path, below))

  if below.is_empty() { return @length }
  joined = below.join(names.usual_separator(@base.path.dialect))
  proof utf16_join(prefix_of(@base.path), joined)
  @prefix_length + length_in(@base.path.dialect, joined)
}

// Returns the text that comes before the first name below a folder.
fn prefix_for_names(folder: PurePath) -> Text {
  claim result == prefix_of(folder)

  if not folder.components.is_empty() {
    return folder.text() + names.usual_separator(folder.dialect)
  }

  if folder.root is :relative { "" } else { folder.text() }
}

fn length_in(dialect: Dialect, text: Str) -> Size {
  claim result == length_of(dialect, text)

  match dialect {
    :posix => text.size
    :windows => text.utf16_size()
  }
}

// The rest of this file is for the claims. Keep it apart from the code above.
spec fn Limits.allow(self, target: PurePath, below: [Text]) -> Bool {
  @first_long_name(target.dialect, below) is none
    and not is_over(@longest_path, length_of(target.dialect, spelling_below(target, below)))
}

spec fn Limits.are_broken_as(self, target: PurePath, below: [Text], refusal: Refusal) -> Bool {
  if @first_long_name(target.dialect, below) is some(at) {
    refusal is :name_too_long(long)
      and long.name == below[at]
      and long.length == length_of(target.dialect, below[at])
      and long.limit == @longest_name
  } else {
    refusal is :path_too_long(long)
      and long.length == length_of(target.dialect, spelling_below(target, below))
      and long.limit == @longest_path
  }
}

spec fn Limits.first_long_name(self, dialect: Dialect, below: [Text]) -> Int? {
  below.find_where(name => is_over(@longest_name, length_of(dialect, name)))
}

spec fn is_over(limit: Size?, length: Int) -> Bool { limit is some(most) and length > most }

spec fn length_of(dialect: Dialect, text: [u8]) -> Int {
  if dialect is :windows { utf16_of_utf8(text).size } else { text.size }
}

// `Target.with_names` claims that this is the text of the path that it returns.
spec fn spelling_below(folder: PurePath, below: [Text]) -> [u8] {
  if below.size == 0 { return spelling_of(folder) }
  prefix_of(folder) + below.join([spellings.usual_separator(folder.dialect)])
}

spec fn prefix_of(folder: PurePath) -> [u8] {
  if folder.components.size > 0 {
    spelling_of(folder) + [spellings.usual_separator(folder.dialect)]
  } else if folder.root is :relative {
    []
  } else {
    spelling_of(folder)
  }
}
