# Notes

## Open questions
- **Should `/a` convert to `\a`?** It doesn't. The first is absolute and the second depends on the
  current drive, so the target would read it differently. Only relative paths convert, and `rebase`
  moves a rooted path from one named folder to another.
- **Is `/data/../data/x` under `/data`?** It's reported as escaping, since its parent step leaves
  the base, though it comes back. So is `/../x` from the base `/`.
- **Which letters match across case on Windows?** Only A to Z. The rest depend on a table that each
  volume keeps, so `C:\É\x` is reported as outside `C:\é`.

## Rules that must always hold
1. A path that's said to be under a folder really is, by whole components: `/data2` is never inside
   `/data`.
2. A path whose parent steps leave the folder is reported as escaping, and an ordinary path under
   the folder is never refused.
3. A converted path has the same components as before. If the target would split one or read it
   differently, the conversion fails and names it.
4. Simplifying a path never changes where it leads, links aside, and never loses a parent step that
   climbs above its start.
5. A path that's printed reads back as the same path, so no name ever turns into a root.
6. The answers depend on the text alone, and never on a disk or on the machine.
