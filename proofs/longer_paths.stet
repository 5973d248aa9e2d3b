// How a path's text grows when names are put after it.
part of purepath

proof fn spelling_extends(folder: PurePath, below: [Text], path: PurePath) {
  require is_below(folder, below, path), are_safe_names(folder.dialect, below)

  claim spelling_of(path) == spelling_below(folder, below)

  if folder.components.size > 0 and below.size > 0 {
    joins_add_up(folder.components, below, spellings.usual_separator(folder.dialect))
  }
}

proof fn joins_add_up(first: [Text], second: [Text], separator: u8) {
  decreases second.size

  require first.size > 0, second.size > 0

  claim (first + second).join([separator])
    == first.join([separator]) + [separator] + second.join([separator])

  if second.size > 1 { joins_add_up(first, second[..second.size - 1], separator) }
}
