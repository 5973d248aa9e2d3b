# Notes

## Open questions
- Does rule 14 allow the one copy of an entry's path that its first clash makes? It's taken to,
  since those copies are never more than the accepted paths. Sharing the accepted verdict's own path
  would save it, but would change the type of `:accepted` for every caller.

## Rules that must always hold
1. A path that's said to be under a folder really is, by whole components: `/data2` is never inside
   `/data`.
2. A path whose parent steps leave the folder is reported as escaping, and an ordinary path under
   the folder is never refused.
3. A converted path has the same components as before. If the target would split one or read it
   differently, the conversion fails and names it.
4. Simplifying a path never changes where it leads, links and flaws aside, and never loses a parent
   step that climbs above its start.
5. A path that's printed reads back as the same path, so no name ever turns into a root.
6. The answers depend on the text alone, and never on a disk or on the machine.
7. No error's, problem's or refusal's text has a character from U+0000 to U+001F, U+007F to U+009F,
   U+2028 to U+202E or U+2066 to U+2069, or U+061C, U+200E or U+200F, whatever the input.
8. Only those characters are escaped, and only there. The values that an error carries are exact,
   and so is the text of a path, a root or a share.
9. In a plan, no accepted file shares its place with another accepted entry, or with a folder that
   one needs.
10. Every path that a plan accepts is inside the target, has no flaw and is within the limits.
11. A plan refuses an entry only for one of its five reasons, which is true of that entry. Later
    entries never change a verdict.
12. A plan renames a file only if `keep_both` is on and an earlier accepted file has its place, and
    only the number is added to its name. A renamed file counts as accepted in every other rule.
13. A program that imports the package can be released, whichever of its calls or public proofs it
    uses.
14. A clash takes no more memory because the earlier entry's path is long. All of the clashes with
    one entry share a single copy of its path.

## Other rules
- POSIX reads `//a` as `/a`, as Linux and macOS do.
- Only a letter names a drive, so `1:\a` is a relative path whose first name has a flaw.
- Parsing accepts a component with a flaw. Converting it fails, and so does a check that the path is
  inside a folder, even if only the base has the flaw, or a parent step cancels it.
- `simplify` and `join` take names as they're written. So a parent step cancels a name that has a
  flaw, and `b.` keeps its dot when it's joined onto a verbatim path.
- A zero byte is forbidden in both dialects. Windows also forbids the other bytes below 32, and
  `< > : " | ? *`, so a stream such as `a.txt:zone` counts as a flaw.
- The reserved names are CON, PRN, AUX, NUL, CONIN$, CONOUT$, and COM or LPT with 1 to 9, ¹, ² or ³.
  They're reserved in any case and with any extension, as they were before Windows 11.
- A very long name converts, and so does one such as `GIT~1`, since limits on length and short names
  depend on the file system. Only a plan checks lengths, against the limits that its caller gives.
- Only a relative path converts to the other dialect, so `/a` doesn't become `\a`. `rebase` moves a
  path that has a root.
- Converting a path to its own dialect returns it as it is, flaws and all.
- A server's or a share's name can't have a forbidden character, or be only dots and spaces. It may
  end with a dot or a space.
- A name that Windows would take for a root is printed after `.\`, as in `.\C:\a`.
- Joining `C:b` goes on from a base on drive C, and replaces any other, including one that has no
  drive. Joining `\b` keeps the base's drive or share.
- A path that leaves the base and comes back escapes, as `/data/../data/x` does from `/data`. So
  does `/../x` from `/`.
- Containment on Windows matches only A to Z across case, so `C:\É\x` is outside `C:\é`.
- A relative path is never inside an absolute base. `join_inside` is the call that starts it there.
- A path isn't inside a base that only the current folder's name would connect it with, so `a` is
  outside `..`.
- The base's own parent steps aren't an escape, if the path starts with the base's components, in
  any case on Windows.
- A verbatim path (`\\?\`) keeps its prefix, which `is_verbatim` shows and containment ignores. It
  can't have an empty component, `.`, `..` or a slash, so a join onto it is simplified. Its names
  have the same flaws as in the plain form, since most programs couldn't open them.
- `==` compares spellings, so it doesn't simplify or ignore case.

## Rules for a plan
- Under a Windows target, names match if Unicode's simple case folding makes them equal. Under a
  POSIX target they must be identical, or with loose matching be a canonical caseless match. Loose
  matching changes nothing on Windows, and containment keeps its own rule on case in both dialects.
- The earlier entry wins. An accepted entry takes its place, and needs each folder on the way down
  to it. A name that a parent step cancels needs nothing, and a refused entry takes and needs
  nothing.
- Folders in one place with matching names are one folder, which may be listed any number of times.
  Later paths spell it as the first accepted entry that listed or needed it did.
- Lengths count UTF-16 units on Windows and UTF-8 bytes on POSIX, and exactly the limit is allowed.
  The name limit is on each name below the target. The path limit is on the whole text, with any
  `\\?\`, so it can refuse even the folder `.`.
- Lengths are those of the path as it would be returned. For an entry that clashes, that has the
  earlier spelling of each folder that it shares, and its own from the name that clashes onward.
- An entry gets the first refusal that applies: joining it inside the target fails, it's a file at
  the target itself, a name is too long, the path is too long, or it clashes with an accepted entry.
- A clash names the earliest accepted entry that it clashes with, by its position among all of the
  entries, from 0, and carries that entry's accepted path.
- With `keep_both`, a file that would be refused as the same file is renamed, unless its numbered
  name or path is over a limit, when it's still refused as the same file. A name is never shortened
  to fit, and a folder is never numbered.
- The numbered name is the file's own, with ` (2)` or the lowest free number above it put before its
  last dot, or at the end if it has no dot after its first character. So `a.` gives `a (2).`, and
  `a (2)` gives `a (2) (2)`.
- A number is free if no earlier accepted entry has or needs the numbered name's place, as a file or
  as a folder. A renamed file then takes that place, even from a later entry that's really called
  that.
- A plan's time grows in step with the size of the paths given and returned, counting a path that
  clashes share just once. So a long target is paid for once, and again only by a verdict that
  carries its own copy of some of it.
