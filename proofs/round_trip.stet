// Why a printed path reads back as itself. AGENTS.md says why the texts' sizes are limited.
part of purepath

proof fn plain_reads_back(path: PurePath, text: Str) {
  require not path.is_verbatim, text == spelling_of(path), text.size <= Size.max_items()

  claim parse(path.dialect, text) == path

  after_root_reads_back(path)
  root_reads_back(path.dialect, path.root, after_root(path), text)
}

proof fn verbatim_reads_back(path: PurePath, text: Str) {
  require path.is_verbatim, text == spelling_of(path), text.size <= Size.max_items()

  claim parse(path.dialect, text) == path

  after_root_reads_back(path)
  verbatim.to_plain_accepts_spelling(path.root, path.components, text)
  if verbatim.to_plain(text) returns some(plain) {
    root_reads_back(path.dialect, path.root, after_root(path), plain)
  }
}

proof fn after_root_reads_back(path: PurePath) {
  claim components_in(path.dialect, after_root(path)) == path.components
  claim can_follow(path.dialect, path.root, after_root(path))

  spec separator = spellings.usual_separator(path.dialect)
  joined_reads_back(path.dialect, path.components, separator)

  // The .\ that keeps a first name out of the root adds no component.
  spellings.splits_at(:windows, `.\`.bytes + path.components.join([separator]), 1)
}

// Whether the text can come after the root, and not be taken for a part of it.
spec fn can_follow(dialect: Dialect, root: Root, tail: [u8]) -> Bool {
  first = tail.first() else return root is not :relative
  not spellings.is_separator(dialect, first)
    and not (root is :relative and dialect is :windows and tail.get(1) == ':')
    and not (root is :current_drive and tail.starts_with(`??\`))
}

proof fn root_reads_back(dialect: Dialect, root: Root, tail: [u8], text: Str) {
  require roots.belongs_to(dialect, root), can_follow(dialect, root, tail)
  require text == roots.spelling_of(root) + tail, text.size <= Size.max_items()

  claim roots.split_root(dialect, text).0 == root by { cases root }
  claim components_in(dialect, roots.split_root(dialect, text).1)
      == components_in(dialect, tail) by {
    cases root
  }

  claim dialect is :posix or not text.starts_with(`\\?\`) by { cases root }

  if root is :slash { spellings.splits_at(dialect, text, 0) }
}

proof fn joined_reads_back(dialect: Dialect, components: [Text], separator: u8) {
  decreases components.size

  require spellings.is_separator(dialect, separator)
  require every component in components { is_one_component(dialect, component) }

  spec joined = components.join([separator])

  claim components_in(dialect, joined) == components
  claim if components.first() is some(first) {
    joined == first or joined.starts_with(first.bytes + [separator])
  }

  if components.size > 1 {
    spec before = components[..components.size - 1]
    joined_reads_back(dialect, before, separator)
    spellings.splits_at(dialect, joined, before.join([separator]).size)
  }
}
