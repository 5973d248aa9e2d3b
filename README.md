# purepath

purepath is a Stet package for paths that were written for another system, or by someone you don't
trust. It parses, joins, simplifies and converts POSIX and Windows paths, checks that one stays
under a folder, and plans where a whole list of them goes. It works on text alone, so it needs no
permissions, and its answers are the same on any machine.

## Putting untrusted names under a folder

With this package in a folder called purepath, make a project beside it:

```sh
stet new unpack tool empty
cd unpack
stet add ../purepath you/purepath
```

Save this program as src/main.stet:

```stet
import printf
import you/purepath { Entry, parse }

fn main() {
  // These came from an archive that was made on Linux, and are going into a Windows folder.
  names = ["src/main.c", "../secret", "src/aux.c", "SRC/Main.c", "SRC/util.c"]
  folder = parse(:windows, `C:\out`)

  entries = names.map(name => Entry { path: parse(:posix, name), kind: :file })
  for position, verdict in folder.plan(entries, keep_both: true) {
    line = match verdict {
      :accepted(path) => "write {path}"
      :renamed(renaming) => "write {renaming.path}, as {names[renaming.position]} has its name"
      :refused(refusal) => "skip {names[position]}: {refusal}"
    }

    // A name that you don't trust can hold control characters.
    Console.print(printf.replace_control_chars(line))
  }
}
```

Run it:

```sh
stet run
```

It prints:

```text
write C:\out\src\main.c
skip ../secret: the path escapes from the base by a parent step
skip src/aux.c: on Windows, "aux.c" is reserved for a device
write C:\out\src\Main (2).c, as src/main.c has its name
write C:\out\src\util.c
```

Read the [warnings](#warnings) before you write real files. demo/main.stet is a longer example,
which also handles folders and names that don't parse.

## How a plan decides

`plan` returns a verdict for each entry, in order, and the earlier entry wins. An accepted entry
takes its place and needs each folder on the way to it, and a refused one takes nothing. An entry's
`kind` is `:file` or `:folder`. A folder can be listed any number of times, and keeps its first
spelling.

Under a Windows folder, names match by Unicode's simple case folding. Under a POSIX one they have to
be identical. These options are all off by default:

| Option | What it does |
|-|-|
| `is_loose: true` | Matches POSIX names by Unicode's canonical caseless match, as for a Mac. |
| `longest_name: n` | Allows up to n in each name below the target folder, in UTF-16 units on Windows and UTF-8 bytes on POSIX. |
| `longest_path: n` | Allows up to n of those in the whole text of the path that would be returned. |
| `keep_both: true` | Gives a file the lowest free number from 2 where it would be refused as the same file, if that fits the limits. Its verdict is `:renamed`. |

An entry that's refused gets the first reason that applies:

| Refusal | What it means |
|-|-|
| `:not_inside(reason)` | `join_inside` fails with that reason. |
| `:file_at_target` | It's a file that leads to the target folder itself. |
| `:name_too_long(long)` | A name is over the limit. |
| `:path_too_long(long)` | The path is over the limit. |
| `:clash(clash)` | An accepted entry is the same file, or one of the two is a file where the other is or needs a folder. It gives the earliest such entry's `position` and `path`. |

## Working with single paths

A path has a `root` and a list of `components`. A component has a *flaw* if a dialect would misread
it: it has a separator or a forbidden character, or on Windows it's reserved or ends with a dot or a
space.

| Call | What it does |
|-|-|
| `parse(dialect, text)` | Reads a `:posix` or `:windows` path. It refuses an empty text, and a device path such as `\\.\pipe\x`. |
| `path.text()` | Writes the path in its own dialect, as `"{path}"` does. |
| `path.is_absolute()` | Is true of `/a`, `C:\a` and `\\server\share\a`, and false of `a`, `C:a` and `\a`. |
| `path.simplify()` | Cancels each `..` against the name before it. |
| `base.join(path)` | Returns where `path` leads from `base`, which can be anywhere. |
| `base.join_inside(path)` | Joins a path that you don't trust, and fails unless it stays under `base`. |
| `path.relative_to(base)` | Returns the names that lead down from `base`, or fails with the reason that there are none. |
| `path.is_inside(base)` | Says whether `relative_to` succeeds. A folder is inside itself. |
| `path.problems(dialect)` | Lists the components that have a flaw in that dialect. |
| `path.convert(dialect)` | Returns a relative path in the other dialect, or fails and names the component or the root. |
| `path.rebase(from, to)` | Moves a path from under one folder to under another, in either dialect. |

`stet doc purepath.stet` lists the types, and NOTES.md has the finer rules.

## Warnings

### Using the answers
- Open the path that you're given, and not the one that you checked. `is_inside` accepts
  `/tmp/link/../../data/x` under `/data`, though the link can send it elsewhere. It also accepts
  `DATA\x` under `data` on Windows, even where cases differ, as under `\\wsl$`. What `join_inside`
  or `plan` returns starts with the base's own spelling, so it's safe from both.
- Pass an untrusted path just as it was parsed. Simplifying it first can cancel a flaw: `1:\..\a` is
  refused, but it simplifies to `a`, which isn't.
- Use `plan` for a list. One at a time, `a` and `A` both convert, though Windows would keep them in
  one file.
- With `keep_both`, write the renamed paths as well as the accepted ones. A renamed file wins over a
  later entry that's really called `a (2)`, so such a file is renamed too, and such a folder is
  refused.
- Only the text of an error, a problem or a refusal is safe to print. There, each control character,
  line or paragraph separator and direction mark is written as its code, as in `<U+001B>`. The text
  of a path, a root, a share, an entry, or an accepted or renamed verdict is exact, and so are the
  values that an error carries. Only those values can tell an escape from a name that really
  contains `<U+001B>`.
- A clash's `path` is a `Frozen<PurePath>`, so that clashes can share it. Use it as you would any
  path, but write `clash.path.value` to compare it, and `Frozen.of(path)` to build a `Clash`. A
  `const` can't hold a `Frozen`, so it can't hold a verdict.

### What text can't show
- A symbolic link under the base can still lead out of it. A link or a short name such as `PROGRA~1`
  can also lead into it, so `false` from `is_inside` doesn't prove that a path is somewhere else.
- A plan can't see what's on the disk. An accepted path may overwrite a file that was there before,
  or lead through a link, and `PROGRA~1` may open the folder that an earlier entry made as
  `Program Files`.
- Two accepted paths may be one file on a real volume. Names are matched by Unicode 17's tables, and
  a volume's own may differ. HFS+ also ignores some invisible characters, such as U+200C, and a plan
  doesn't, even with `is_loose`.
- No character stands for a raw byte, though a POSIX name needn't be UTF-8. So pass every name's
  bytes through `system.decode_file_name` before you parse it, even if they're valid UTF-8, or a
  plan may accept a name that can't be written. A stray byte becomes a character from U+10FE80 to
  U+10FEFF, and is converted and measured as that: 64 of them have length 256 on POSIX.

### Where the limits differ from a real system's
- Folders and files have the same limit. So `longest_path: 259` accepts a folder whose path has 259
  units, though Windows documents 247 for making one.
- A relative target is measured without the current folder, which Windows adds before it applies its
  limit. Give an absolute target to count it.
- Loose matching still counts bytes, though HFS+ counts UTF-16 units. So `longest_name: 255` refuses
  a name of 86 Chinese characters, which HFS+ allows.

## What's proved

The proofs are about text. They assume that there are no links or short names, take each name as
it's written, and take Stet's Unicode tables as given.

- No call panics, unless memory runs out. The compiler also checks that none uses a disk, a clock or
  anything else on the machine.
- Every path's text parses back to that same path, so no name turns into a root. POSIX text that
  isn't empty always parses, into what's between its slashes, apart from what's empty or `.`.
- `is_absolute` and a root's text are right for each kind of root, and `problems` lists exactly the
  components that have a flaw.
- A path that's accepted as inside a base ends in that folder or below it, by whole components, and
  neither has a flaw. A path that reaches the base and then climbs above it escapes, even if it
  comes back. One that's written as the base and then more names, with no `..` or flaw, is never
  refused.
- `join_inside` only returns the base followed by names that have no flaw and aren't `..`. It,
  `relative_to` and `rebase` fail just when their rules say so, and a flaw that they report is
  really there.
- `join` fails only if the second path doesn't convert, and follows Windows's rules for `C:b` and
  `\b`. A simplified path leads to the same place.
- A conversion keeps every component. Between two dialects, it succeeds exactly when the path is
  relative and has no flaw in either.
- Every path that a plan accepts or renames is inside the target, has no flaw and is within the
  limits. No such file has another such path at its place or below it.
- A file is renamed only with `keep_both`, and only if an earlier file has its place. It stays in
  its folder, and only gains a number.
- Each entry gets exactly the verdict that the rules give it, and later entries never change it.
  With both `keep_both` and `is_loose` on POSIX, this assumes that names which match still do once
  they're numbered.
- An error's, a problem's or a refusal's text never has a character that has to be escaped, and
  escaping changes nothing else.

## What's only tested

- Tests cover how Windows text is read when it isn't spelled as `text()` would print it, as in
  `c:/a//b`, and which texts are refused.
- They check the wording of errors, which flaw is reported for a name that has several, and which
  component a failed conversion names if several have flaws.
- They try every Unicode character, to show that names which match loosely still do once they're
  numbered. They also compare plans with a slow model.
- They check speed and memory. A plan's time grows in step with the paths given and returned, and a
  million files take about a second. A file that's 16,000 folders deep and 16,000 clashes with it
  take about 10 MB.
- They run the program above, and check that an importer can print each public type, make claims
  about each call, cite the proofs `reads_back` and `accepts_ordinary_paths`, and be released.

The Windows rules follow its documented behavior. Nothing has been compared with Windows itself.
