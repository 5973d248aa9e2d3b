// Holding the paths in a plan to the caller's limits on length.
part of purepath

// These limits are for the paths under one target, whose text is only measured once.
type Limits {
  dialect: Dialect,
  longest_name: Size?,
  longest_path: Size?,
  target_length: Size,
  prefix_length: Size,  // This much comes before the first name below the target.
}

fn Limits.new(target: PurePath, longest_name: Size?, longest_path: Size?) -> Limits {
  target_length = length_in(target.dialect, target.text())
  prefix_length = if not target.components.is_empty() {
    length_in(target.dialect, target.text() + usual_separator(target.dialect))
  } else if target.root is :relative {
    0
  } else {
    target_length
  }

  Limits { dialect: target.dialect, longest_name, longest_path, target_length, prefix_length }
}

// Fails if the path that has these names below the target is too long, or one of them is.
fn Limits.check(self, below: [Text]) fails Refusal {
  if @longest_name is some(limit) {
    if below.first_where(name => length_in(@dialect, name) > limit) is some(name) {
      fail :name_too_long(LongName { name, length: length_in(@dialect, name), limit })
    }
  }

  if @longest_path is some(limit) {
    length = @path_length(below)
    if length > limit { fail :path_too_long(LongPath { length, limit }) }
  }
}

fn Limits.path_length(self, below: [Text]) -> Int {
  if below.is_empty() { return @target_length }
  @prefix_length + length_in(@dialect, below.join(usual_separator(@dialect)))
}

fn length_in(dialect: Dialect, text: Str) -> Size {
  match dialect {
    :posix => text.size
    :windows => text.utf16_size()
  }
}

table usual_separator(dialect: Dialect) -> Str {
  :posix   => "/"
  :windows => `\`
}
