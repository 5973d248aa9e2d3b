# Notes

## Open questions
- **Should `/a` convert to `\a`?** It doesn't. The first is absolute and the second depends on the
  current drive, so the target would read it differently. Only relative paths convert, and `rebase`
  moves a rooted path from one named folder to another.
- **Is `/data/../data/x` under `/data`?** It's reported as escaping, since its parent step leaves
  the base, though it comes back. So is `/../x` from the base `/`.
- **Which letters match across case on Windows?** Only A to Z. The rest depend on a table that each
  volume keeps, so `C:\É\x` is reported as outside `C:\é`.
- **Should `1:\a` be refused?** Only a letter names a drive here, so it's a relative path whose first
  name has a flaw, and it prints as `.\1:\a`. Windows would take `1:` for a drive. It can't be
  converted or be inside a folder, but `1:\..\a` simplifies to `a`, which can.
- **Should `simplify` and `join` refuse a flaw?** They take each name as it's written. So a parent
  step cancels a name with a zero byte, where a system call would stop, and `b.` joined onto a
  verbatim path keeps the dot that Windows would otherwise drop. `join_inside` refuses both.
- **Is `a` under `..`?** It's reported as outside, since the way down to it needs the current
  folder's name. `is_inside` could say yes, but would then disagree with `relative_to`.
- **Should joining `C:b` onto a base with no drive fail?** Onto `\a` or `a`, it gives `C:b`, as
  Python does. That loses the base if the current drive is C.
- **Should a name such as `GIT~1`, or a very long one, convert to Windows?** Both do. Some volumes
  would read the first as the short name of `.git`, and refuse the second.
- **Should a server's or a share's name be refused if it ends with a dot or a space?** It's accepted,
  since a host's name can end with a dot, and taken to be the same in the plain and verbatim forms.
- **Should an error's text escape control characters?** It quotes the component as it is, so a
  caller that prints it to a terminal passes them on.

## Rules that must always hold
1. A path that's said to be under a folder really is, by whole components: `/data2` is never inside
   `/data`.
2. A path whose parent steps leave the folder is reported as escaping, and an ordinary path under
   the folder is never refused.
3. A converted path has the same components as before. If the target would split one or read it
   differently, the conversion fails and names it.
4. Simplifying a path never changes where it leads, links and flaws aside, and never loses a parent
   step that climbs above its start.
5. A path that's printed reads back as the same path, so no name ever turns into a root.
6. The answers depend on the text alone, and never on a disk or on the machine.

## Other rules
- POSIX reads `//a` as `/a`, as Linux and macOS do.
- Parsing accepts a component with a flaw. Converting it fails, and so does a check that the path is
  inside a folder, even if only the base has the flaw, or a parent step cancels it.
- A zero byte is forbidden in both dialects. Windows also forbids the other bytes below 32, and
  `< > : " | ? *`, so a stream such as `a.txt:zone` counts as a flaw.
- The reserved names are CON, PRN, AUX, NUL, CONIN$, CONOUT$, and COM or LPT with 1 to 9, ¹, ² or ³.
  They're reserved in any case and with any extension, as they were before Windows 11.
- No length is checked, since the limits depend on the file system.
- Converting a path to its own dialect returns it as it is, flaws and all.
- A server's or a share's name can't have a forbidden character, or be only dots and spaces.
- A name that Windows would take for a root is printed after `.\`, as in `.\C:\a`.
- Joining `C:b` goes on from a base on drive C, and replaces any other. Joining `\b` keeps the base's
  drive or share.
- A relative path is never inside an absolute base. `join_inside` is the call that starts it there.
- A path isn't inside a base that only the current folder's name would connect it with, so `a` is
  outside `..`.
- The base's own parent steps aren't an escape, if the path starts with the base's components, in
  any case on Windows.
- A verbatim path (`\\?\`) keeps its prefix, which `is_verbatim` shows and containment ignores. It
  can't have an empty component, `.`, `..` or a slash, so a join onto it is simplified. Its names
  have the same flaws as in the plain form, since most programs couldn't open them.
- `==` compares spellings, so it doesn't simplify or ignore case.
