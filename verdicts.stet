// What a plan is given, and what it says of each entry.
part of purepath

pub type EntryKind = file | folder

// Something to be written under a target folder. Its path can be in either dialect.
pub data Entry { path: PurePath, kind: EntryKind }

Entry is Shown {
  fn text(self) -> Text { "{@kind.name} {@path}" }
}

pub type Verdict =
  | accepted(PurePath)  // This is the path to write.
  | renamed(Renaming)   // It's accepted under a numbered name. Only `keep_both` gives this.
  | refused(Refusal)

Verdict is Shown {
  // An accepted path is exact, as any path's text is, so only a refusal is safe to print.
  fn text(self) -> Text {
    match self {
      :accepted(path) => "accepted: {path}"
      :renamed(renaming) => "renamed: {renaming}"
      :refused(refusal) => "refused: {refusal}"
    }
  }
}

// The path to write, and the position, from 0, of the earlier file that had this one's name.
pub data Renaming { path: PurePath, position: Size }

Renaming is Shown {
  fn text(self) -> Text { "{@path}, because of entry {@position}" }
}

// An entry gets the first of these that applies.
pub type Refusal =
  | not_inside(NotInside)  // `join_inside` fails with this.
  | file_at_target         // It's a file that leads to the target itself.
  | name_too_long(LongName)
  | path_too_long(LongPath)
  | clash(Clash)

Refusal is Shown {
  fn text(self) -> Text {
    claim escaping.is_safe(result)
    claim if self is :not_inside(reason) { result == reason.text() }

    match self {
      :not_inside(reason) => "{reason}"
      :file_at_target => "the path is the target folder itself, so it can't be a file"
      :name_too_long(long) => "{long}"
      :path_too_long(long) => "{long}"
      :clash(clash) => "{clash}"
    }
  }
}

// The first name below the target that's too long.
pub data LongName { name: Text, length: Int, limit: Size }

LongName is Shown {
  fn text(self) -> Text {
    claim escaping.is_safe(result)

    escaping.escape("the name \"{@name}\" has length {@length}, and the limit is {@limit}")
  }
}

pub data LongPath { length: Int, limit: Size }

LongPath is Shown {
  fn text(self) -> Text {
    claim escaping.is_safe(result)

    escaping.escape("the path has length {@length}, and the limit is {@limit}")
  }
}

// The earliest accepted entry that's in the way: its position in the list, from 0, and its path.
// Many short entries can clash with one long path, so they share it.
pub data Clash { kind: ClashKind, position: Size, path: Frozen<PurePath> }

pub type ClashKind =
  | same_file
  | file_on_folder  // It's a file where that entry has or needs a folder.
  | folder_on_file  // It is or needs a folder where that entry is a file.

Clash is Shown {
  fn text(self) -> Text {
    claim escaping.is_safe(result)

    earlier = "entry {@position}, \"{@path}\""
    message = match @kind {
      :same_file => "the path is the same file as {earlier}"
      :file_on_folder => "the path is a file where {earlier}, has or needs a folder"
      :folder_on_file => "the path is or needs a folder where {earlier}, is a file"
    }

    escaping.escape(message)
  }
}
