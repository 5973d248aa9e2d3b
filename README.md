# purepath

A Stet package for paths that were written for another system. It parses, joins, simplifies and
converts POSIX and Windows paths, checks that one stays under a folder, and plans where a whole list
of them goes. It works on text alone, so it needs no permissions, and the answers are the same on
any machine.

Add it with `stet add DIR you/purepath`, where DIR is this folder.

```stet
import you/purepath { parse }

test "a tour" {
  out = parse(:windows, "c:/build/out")
  expect out.root == :drive('C') and out.components == ["build", "out"]

  // join_inside is the call for a path that you don't trust.
  expect out.join_inside(parse(:posix, "lib/a.o")).text() == `C:\build\out\lib\a.o`
  expect out.join_inside(parse(:posix, "../out2")) fails :escapes

  expect not parse(:posix, "/data2").is_inside(parse(:posix, "/data"))
  expect parse(:posix, "a/b/../c").simplify().convert(:windows).text() == `a\c`
  expect parse(:posix, "src/aux.c").convert(:windows) fails :component(problem)
    and problem.component == "aux.c"

  // A path with a root moves to another dialect by naming a folder on each side.
  file = parse(:posix, "/mnt/c/build/log")
  expect file.rebase(parse(:posix, "/mnt/c"), parse(:windows, `C:\`)).text() == `C:\build\log`

  // A root prints as it starts a plain path, and so does a share.
  app = parse(:windows, "//nas/builds/app")
  expect "{app.root}" == `\\nas\builds\`
  expect app.root is :share(share) and "{share}" == `\\nas\builds\`
  long = parse(:windows, `\\?\UNC\nas\builds\app`)
  expect "{long.root}" == `\\nas\builds\`
}
```

demo/main.stet is a program that uses it to plan the unpacking of an archive.

## Calls

| Call | What it does |
|-|-|
| `parse(dialect, text)` | Reads a `:posix` or `:windows` path into its `root` and `components`, or fails with a `ParseError`. |
| `path.text()` | Writes it in its own dialect, as `"{path}"` does. |
| `path.root.text()` | Writes the root as it starts a plain path, as `"{path.root}"` does: `/`, `\`, `C:`, `C:\`, `\\server\share\`, or nothing if it's relative. A verbatim path's root has the plain form too. A share prints as its root does. |
| `path.is_absolute()` | Says whether it's the same place whatever the current drive and folder are. |
| `path.simplify()` | Cancels each `..` against the name before it. |
| `base.join(path)` | Returns where `path` leads from `base`, which can be anywhere. A path in another dialect is converted first. |
| `path.problems(dialect)` | Lists the components that the dialect would misread, each with its first flaw: a separator, a forbidden character, a reserved name, or a trailing dot or space. |
| `path.convert(dialect)` | Returns a relative path in the other dialect, or fails with a `ConvertError` that names the component or the root. |
| `path.relative_to(base)` | Returns the names that lead down from `base`, or fails with a `NotInside`: `:escapes`, `:outside`, `:different_root`, `:different_dialect` or `:component(problem)`. |
| `path.is_inside(base)` | Says whether `relative_to` succeeds. A folder is inside itself. |
| `base.join_inside(path)` | Joins, and fails with a `NotInside` unless the result stays under `base`. |
| `path.rebase(from, to)` | Moves a path from under one folder to under another, in either dialect. |
| `target.plan(entries)` | Returns a `Verdict` for each file or folder in a list: the path to write under `target`, or why it's refused. See below. |

| Root | Dialect | Example | Absolute |
|-|-|-|-|
| `:relative` | both | `a/b` | no |
| `:slash` | POSIX | `/a` | yes |
| `:drive(letter)` | Windows | `C:\a`, `\\?\C:\a` | yes |
| `:share(share)` | Windows | `\\server\share\a`, `\\?\UNC\server\share\a` | yes |
| `:drive_relative(letter)` | Windows | `C:a` | no |
| `:current_drive` | Windows | `\a` | no |

Parsing drops `.` steps and repeated or trailing separators, and puts a drive's letter in upper
case. It refuses an empty text, and a device path such as `\\.\pipe\x`. NOTES.md has the finer
rules.

**An error's text is safe to print,** and so is a problem's or a refusal's. Each character from
U+0000 to U+001F, U+007F to U+009F, U+2028 to U+202E or U+2066 to U+2069, and each of the direction
marks U+061C, U+200E and U+200F, is written with four upper-case hex digits, as in `<U+001B>`. Every
other is left as it is. The name, path or root that an error carries as a value stays exact, and so
does the text of a path, a root, a share, an entry, or an accepted or renamed verdict, so take care
in printing those. A name that really contains `<U+001B>` can only be told apart by that value.

**Give `join_inside` a path that you don't trust just as it was parsed.** Simplifying it first can
cancel a flaw: `1:\..\a` is refused, but it simplifies to `a`, which isn't.

**Text can't show what's on a disk.** A symbolic link under the base can still lead out of it. A
link or a short name such as `PROGRA~1` can also lead into it, so don't take `false` from
`is_inside` as proof that a path is somewhere else.

**Open the path that `join_inside` returns, and not the one that you checked.** `is_inside` accepts
`/tmp/link/../../data/x` under `/data`, though the link can send it elsewhere. It also accepts
`DATA\x` under `data` on Windows, even in a folder that tells cases apart, as under `\\wsl$`. What
`join_inside` returns starts with the base's own spelling, so it's safe from both.

**A name is the text that's given, and no character stands for a raw byte.** A POSIX name needn't be
UTF-8, so pass its bytes through `system.decode_file_name` before you parse it. That escapes each
stray byte as a character from U+10FE80 to U+10FEFF, which is an ordinary one here. So such a name
converts to Windows in its escaped form, and is measured in that form: 64 stray bytes have length
256 on POSIX. Decode every name that way, even one that's valid UTF-8. Otherwise a plan may accept a
name that can't be written, since it has escapes that no bytes decode to.

Paths are converted one at a time, so `a` and `A` both convert, though Windows would keep them in
one file. `plan` catches that.

## Planning a list

Checking paths one at a time can lose a file, since two of them may be the same file where they're
going. `plan` takes the whole list, and returns a verdict for each entry, in order.

```stet
test "a plan" {
  out = parse(:windows, `C:\out`)
  names = ["net/xt_MARK.h", "net/xt_mark.h", "NET/ipv4.h"]
  entries = names.map(name => purepath.Entry { path: parse(:posix, name), kind: :file })
  verdicts = out.plan(entries, longest_name: 255, longest_path: 259)

  expect verdicts[0] is :accepted(path) and "{path}" == `C:\out\net\xt_MARK.h`
  expect verdicts[1] is :refused(:clash(clash))
    and clash.kind == :same_file
    and "{clash}" == `the path is the same file as entry 0, "C:\out\net\xt_MARK.h"`

  // The earlier path is shared between clashes, so compare it by its `.value`.
  expect verdicts[1] is :refused(:clash(clash)) and verdicts[0] == :accepted(clash.path.value)

  // A folder keeps its first spelling, so write to the path that you're given.
  expect verdicts[2] is :accepted(path) and "{path}" == `C:\out\net\ipv4.h`
}
```

The earlier entry wins. An accepted entry takes its place and needs each folder on the way to it,
and a refused one takes nothing. An entry's `kind` is `:file` or `:folder`, and a folder can be
listed any number of times.

| Option | What it does |
|-|-|
| `is_loose: true` | Under a POSIX target, matches names by Unicode's canonical caseless match, as for a Mac. Otherwise they have to be identical. Under a Windows target they always match by Unicode's simple case folding. |
| `longest_name: n` | Limits each name below the target. There's no limit by default. |
| `longest_path: n` | Limits the whole text of a path. There's no limit by default. |
| `keep_both: true` | Gives a file a numbered name where it would be refused as the same file. It's off by default. See below. |

Lengths count UTF-16 units on Windows and UTF-8 bytes on POSIX, in the path as it would be returned,
and exactly the limit is allowed. An entry gets the first `Refusal` that applies:

| Refusal | Why | What it carries |
|-|-|-|
| `:not_inside(reason)` | `join_inside` fails. | That error |
| `:file_at_target` | It's a file that leads to the target itself. | |
| `:name_too_long(long)` | A name is too long. | The first such `name`, its `length` and the `limit` |
| `:path_too_long(long)` | The path is too long. | Its `length` and the `limit` |
| `:clash(clash)` | An accepted entry is in the way. | The earliest such entry's `position` and `path`, and a `kind`: `:same_file`, `:file_on_folder` if that entry has or needs a folder here, or `:folder_on_file` if that entry is a file where this one is or needs a folder |

**A clash's `path` is a `Frozen<PurePath>`,** so that all of the clashes with one entry share a
single copy. Print it, pass it, or use its fields and methods as you would any path's. To compare it
with a `PurePath`, write `clash.path.value`, and to build a `Clash` yourself, `Frozen.of(path)`. A
`const` can't hold a `Frozen`, so it can't hold a verdict.

**A plan can't see what's already on the disk, links or short names.** An accepted path may
overwrite a file that was there before, or lead through a link. On Windows, `PROGRA~1` may open the
folder that an earlier entry made as `Program Files`. Names are matched by Unicode 17's tables, and
a volume's own may differ. HFS+ also ignores some invisible characters, such as U+200C, and a plan
doesn't, even with `is_loose`. So two paths that it accepts may be one file there.

**The limits don't always measure what a real system does.**
- Folders and files have the same limit. So `longest_path: 259` accepts a folder whose path has 259
  units, though Windows documents 247 for making one.
- A relative target is measured without the current folder, which Windows adds before it applies its
  limit. Give an absolute target to count it.
- Loose matching still counts bytes, though HFS+ counts UTF-16 units. So `longest_name: 255` refuses
  a name of 86 Chinese characters, which HFS+ allows.

### Keeping both files

With `keep_both: true`, a file whose place an earlier file has gets the verdict `:renamed`. That
carries the `path` to write, and the `position` of the entry that had its name. So write the renamed
paths as well as the `:accepted` ones.

```stet
test "keeping both" {
  out = parse(:windows, `C:\out`)
  names = ["net/xt_MARK.h", "net/xt_mark.h", "NET/XT_MARK.H"]
  entries = names.map(name => purepath.Entry { path: parse(:posix, name), kind: :file })

  lines = out.plan(entries, keep_both: true).map(verdict => match verdict {
    :accepted(path) => "write {path}"
    :renamed(renaming) => "write {renaming.path}, as {names[renaming.position]} has its name"
    :refused(refusal) => "skip: {refusal}"
  })

  expect lines == [
    `write C:\out\net\xt_MARK.h`,
    `write C:\out\net\xt_mark (2).h, as net/xt_MARK.h has its name`,
    `write C:\out\net\XT_MARK (3).H, as net/xt_MARK.h has its name`,
  ]
}
```

The file stays in its folder and keeps its own spelling. It gets the lowest number from 2 whose name
no earlier file or folder has. The number goes before the last dot, as in `a.tar (2).gz`, or at the
end if there's no dot after the first character, as in `.profile (2)`.

Folders are never numbered, and the other refusals stay. If the number would make the name or the
path too long, the file is still refused as `:same_file`. A renamed file counts as accepted, so it
wins over a later entry that's really called `a (2)`: a file of that name becomes `a (2) (2)`, and a
folder is refused.

## What's proved

The proofs are about text, and not about a real disk. They assume that there are no links or short
names anywhere, and take each name as it's written, even if it has a flaw. Containment matches
Windows names in any ASCII case, and a plan matches names as its options say above.

**Text**
- Every path's text parses back to that same path, so no name turns into a root. The rules below
  therefore hold for a printed path, in any program that reads it as `parse` does.
- POSIX text that isn't empty always parses. It's absolute if it starts with a slash, and its
  components are what's between the slashes, apart from what's empty or `.`.
- A path's root belongs to its dialect, and `is_absolute` follows the table above. A verbatim path
  is always absolute, and never has `..`.
- A root's or a share's text is exactly what starts a plain path that has it.
- A name has a flaw exactly when it has a separator or a forbidden character, or on Windows is
  reserved or ends with a dot or a space. `..` has none. `problems` lists all such components in
  order, each with a flaw that it really has.

**Containment**
- If `relative_to` or `is_inside` accepts a path, it has the base's root, and ends in the base's
  folder or below it by whole components, whatever the current folder is. Neither has a flaw.
- A path with the base's dialect and root is outside if it never reaches the base. It escapes if it
  reaches the base and then climbs above it, even if it comes back. Otherwise it's accepted, unless
  it or the base has a flaw. A `..` in the base isn't an escape, if the path starts the same way.
- A path that's written as the base and then more names, with no `..` or flaw, is never refused.
- `join_inside` only returns the base followed by names that aren't `..`, with no flaw in either.
- `join_inside` puts a relative path, in either dialect, where it leads from the base. It fails just
  when the path doesn't convert or climbs out, or when the path or the base has a flaw. `C:b` counts
  as relative under a base on drive C.
- `join_inside` refuses any other path that's in the other dialect. In the base's dialect, it
  accepts or refuses one as `relative_to` does, taking `\b` to be on the base's drive or share.
- `rebase` puts the names below `from` below `to`, unchanged. It fails just when `relative_to` does,
  or when one of those names or of `to`'s has a flaw in `to`'s dialect.
- When one of these calls fails for a flaw, it names a component that really has that flaw.
  `relative_to` names the first one, looking in the path and then in the base. For a relative path
  that converts, `join_inside` looks in the base first.

**Joining, converting and simplifying**
- `join` fails just when converting the second path does. It follows NOTES.md's rules for `C:b` and
  `\b`, and keeps every step, except that it simplifies a join onto a verbatim path.
- A conversion keeps the root and every component, and no component has a separator of the target.
  Between two dialects, it succeeds exactly when the path is relative and no component has a flaw in
  either. If one has, the failure names such a component, and otherwise it names the root.
- A simplified path leads to the same place. It has `..` only at the start, and only if it's
  relative or like `C:..\a`.

**Plans,** where a renamed file counts as accepted
- No accepted file has another accepted path at its place or below it. Under a POSIX target without
  `is_loose`, `a` and `A` are two places.
- Every accepted path is inside the target, has no flaw, and is within the limits.
- Only a file is renamed, only with `keep_both`, and only if an earlier accepted file has its place.
  It stays in its folder and only gains a number, and its verdict gives the earlier file's position.
- Each entry gets exactly the verdict that the rules above give it: the path with each folder's
  first spelling, the name with the lowest free number, or the first refusal that applies, with the
  values that it should carry. Later entries never change it. With both `keep_both` and `is_loose`
  on POSIX, this rule assumes that names which match still do once numbered, which is only tested.

**Errors**
- The text of an error, a problem, a flaw or a refusal never has one of the characters listed under
  "An error's text is safe to print". A refusal for a failed join reads just as that error does.
- Escaping writes each of those as its code, and changes nothing else in a message. The wording that
  it's given is only tested.

No call panics, on any text, unless memory runs out.

The compiler also checks, by a limit in package.stet, that no call uses a disk, a clock or anything
else on the machine.

## What's only tested

- How Windows text is read when it isn't spelled as `text()` would print it, as in `c:/a//b`, and
  which texts are refused and why. Short texts are compared with a model, apart from verbatim ones,
  which have examples.
- Which flaw is reported for a name that has several, which component a failed conversion names if
  several have flaws, and the wording of the errors.
- The speed of a containment check, on very long names and very deep paths, and that a plan's time
  grows in step with the paths given and returned. A million files take about a second, even if they
  all have one name and are numbered.
- That the clashes with one entry share its path, which is copied just for the first of them. A file
  that's 16,000 folders deep and 16,000 clashes with it take about 10 MB.
- That names which match loosely still match once they have the same number. It's tried with every
  Unicode character and with generated names, and it's proved for the other two kinds of matching.
- The examples above, which test/readme.sh runs in a new project, and that such a project can print
  each public type.
- That a program which imports the package can be released. test/every_call.sh releases one that
  makes a claim about each call, cites `reads_back` and `accepts_ordinary_paths`, and says
  `must not panic`.

Plans are also compared with a slow model. The proofs take Stet's Unicode tables as given.

The Windows rules follow its documented behavior. Neither the proofs nor the models have been
compared with Windows itself.
