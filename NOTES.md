# Notes

## Rules that must always hold
1. A path that's said to be under a folder really is, by whole components: `/data2` is never inside
   `/data`.
2. A path whose parent steps leave the folder is reported as escaping, and an ordinary path under
   the folder is never refused.
3. A converted path has the same components as before. If the target would split one or read it
   differently, the conversion fails and names it.
4. Simplifying a path never changes where it leads, links and flaws aside, and never loses a parent
   step that climbs above its start.
5. A path that's printed reads back as the same path, so no name ever turns into a root.
6. The answers depend on the text alone, and never on a disk or on the machine.
7. No error's, problem's or refusal's text has a character from U+0000 to U+001F, U+007F to U+009F,
   U+2028 to U+202E or U+2066 to U+2069, or U+061C, U+200E or U+200F, whatever the input. Nothing
   else is escaped, so an error's values and the text of a path, a root or a share are exact.
8. In a plan, no accepted file shares its place with another accepted entry, or with a folder that
   one needs.
9. Every path that a plan accepts is inside the target, has no flaw and is within the limits.
10. A plan refuses an entry only for one of its five reasons, which is true of that entry. Later
    entries never change a verdict.
11. A plan renames a file only if `keep_both` is on and an earlier accepted file has its place, and
    only the number is added to its name. A renamed file counts as accepted in every other rule.
12. A clash takes no more memory because the earlier entry's path is long. The first clash with an
    entry may make one copy of that entry's path, which the later ones share.
13. A program that imports the package can be released, whichever of its calls or public proofs it
    uses.

## Other rules

### Parsing and printing
- Parsing drops `.` steps and repeated or trailing separators, and puts a drive's letter in upper
  case. So POSIX reads `//a` as `/a`, as Linux and macOS do.
- Only a letter names a drive, so `1:\a` is a relative path whose first name has a flaw.
- A server's or a share's name can't have a forbidden character, or be only dots and spaces. It may
  end with a dot or a space.
- A verbatim path (`\\?\`) keeps its prefix, which `is_verbatim` shows and containment ignores. It
  is always on a drive or a share, and can't have an empty component, `.`, `..` or a slash.
- A root or a share prints as it starts a plain path, even for a verbatim one: `/`, `\`, `C:`,
  `C:\`, `\\server\share\`, or nothing if it's relative.
- A name that Windows would take for a root is printed after `.\`, as in `.\C:\a`.
- An escape in a message has four upper-case hex digits. A refusal for a failed join reads just as
  that error does.
- `==` compares spellings, so it doesn't simplify or ignore case.

### Flaws
- A zero byte is forbidden in both dialects. Windows also forbids the other bytes below 32, and
  `< > : " | ? *`, so a stream such as `a.txt:zone` counts as a flaw.
- The reserved names are CON, PRN, AUX, NUL, CONIN$, CONOUT$, and COM or LPT with 1 to 9, ¹, ² or ³.
  They're reserved in any case and with any extension, as they were before Windows 11.
- `..` has no flaw. A name that has several is reported by the first of these: a separator, a
  forbidden character, a reserved name, and a trailing dot or space. `problems` keeps the path's
  order.
- A verbatim path's names have the same flaws as in the plain form, since most programs couldn't
  open them.
- Being very long isn't a flaw, and nor is looking like a short name, as `GIT~1` does, since both
  depend on the file system.
- `parse`, `simplify`, `join` and a conversion to a path's own dialect take names as they're
  written, flaws and all. So `b.` keeps its dot when it's joined onto a verbatim path.

### Joining, converting and containment
- A simplified path has `..` only at the start, and only if it's relative or like `C:..\a`.
- A join converts a path that's in the other dialect first. It keeps every step, except that a join
  onto a verbatim path is simplified.
- Joining `C:b` goes on from a base on drive C, and replaces any other, including one that has no
  drive. Joining `\b` keeps the base's drive or share.
- `join_inside` puts a path that goes on from the base where its steps lead. It judges any other as
  `relative_to` judges the joined path, but refuses one that's in the other dialect.
- `relative_to` refuses a path whose dialect or root isn't the base's. One that never reaches the
  base is outside it.
- A parent step above a root is an escape, as in `/../x` from `/`. The base's own parent steps
  aren't one, if the path starts with the base's components, in any case on Windows.
- A flaw in the path or the base fails a containment check, even if a parent step cancels it. The
  first is reported, looking in the path and then in the base. For a path that converts and goes on
  from the base, `join_inside` looks in the base first.
- `rebase` keeps the names below `from` unchanged. It fails when `relative_to` does, or when one of
  those names or of `to`'s has a flaw in `to`'s dialect.
- A failed conversion names a component that has a flaw, if there is one, and otherwise the root.
- Containment on Windows matches only A to Z across case, so `C:\É\x` is outside `C:\é`. On POSIX
  it's exact. A plan's own way of matching names doesn't apply to containment.
- A relative path is never inside an absolute base. `join_inside` is the call that starts it there.
- A path isn't inside a base that only the current folder's name would connect it with, so `a` is
  outside `..`.

### Plans
- A name that a parent step cancels needs no folder.
- The path limit counts any `\\?\`, and can refuse even the folder `.`.
- An entry that clashes is measured with the earlier spelling of each folder that it shares, and
  with its own from the name that clashes onward.
- A refusal for a length carries that length and the limit, and for a name, the first that's too
  long.
- A position counts all of the entries, from 0, including those that were refused.
- A renamed file keeps its own spelling. Its number goes before the last dot, as in `a.tar (2).gz`,
  or at the end if there's no dot after the first character, as in `.profile (2)`.
- A number is free if no earlier entry has or needs that name, as a file or as a folder.
- A name is never shortened to fit its number, so a file that doesn't fit is refused as the same
  file.
- A long target takes time once, and again only for a verdict that carries its own copy of some of
  it. A path that clashes share counts just once.
