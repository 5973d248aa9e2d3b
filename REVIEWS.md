# Reviews

## 2027-01-07, of 06b8803

**No bug found.** Everything was tried through a separate program that imports the package.

- Parsed and simplified 1.1 million short Windows texts, and ran `join`, `join_inside` and
  `relative_to` on 300,000 pairs in both dialects. What they accepted led where Python's `ntpath`
  and `posixpath` say.
- Compared 60,000 plans with a new model, written in Python: all three kinds of matching, tight
  limits, names that already have numbers, and `keep_both` on and off. Every verdict agreed.
- Planned each character of Unicode 14 beside its other cases, and with loose matching beside its
  normal forms. Only `ı` and `I` stay apart, as Unicode's folding says.
- Planned 46,872 real files twice over into a Windows folder. No two paths came out alike.
- Timed 400,000 copies of a name, numbers that are taken or run out, chains such as `a (2) (2)`,
  640,000 accents on one letter, and long targets. Each plan took under a second.

Nothing was tried on Windows or on a Mac.

### For the owner to decide

These follow the written rules, but could hurt a user. The worst is first.

1. **A small hostile list can use up memory,** since each clash carries its own copy of the earlier
   path. In `/o`, the file `a/a/…/x`, 8,000 folders deep, and then 8,000 files called `a` are 32 KB
   of names, and took 2.4 GB. Doubling the list takes four times as much. Linux's limits (255 and
   4,095) don't stop it: 2,000 deep and 20,000 files, 44 KB, took 1.5 GB. With a path limit of 259,
   as many files took 0.1 GB. Should a clash be cheaper?
2. **`is_inside` can be fooled by a link that's outside the base.** `/tmp/link/../../data/x` is
   inside `/data`. On a real disk, with no link under `data`, such a path opened a file elsewhere.
   README.md only warned of links under the base. What `join_inside` returns was safe. Should a
   parent step on the way to the base be refused?
3. **Turning on `keep_both` can leave out files that are kept with it off.** In `C:\out`, take `a`,
   `A`, `a (2)/x` and `a (2)/y`. With it off, only `A` is refused. With it on, `A` becomes `A (2)`,
   and the whole folder `a (2)` is refused. A later file that's really called `a (2).txt` likewise
   loses that name to another file. Should a number avoid the names of later entries?
4. **Two accepted paths may still be one place on a real volume,** with no warning. On Windows,
   `Program Files/x` and `PROGRA~1/x` are both accepted, and `GIT~1` converts. With loose matching,
   so are `.git/config` and the same with U+200C after the `g`, a character that HFS+ ignores.
   Should a plan refuse such names?
5. **A POSIX name that isn't UTF-8 has no rule.** Stet's `decode_file_name` turns each stray byte
   into a private-use character. So Latin-1 `café` converts to Windows as `caf` and U+10FEE9, with
   no error, and a name of 64 such bytes is refused under a POSIX limit of 255, with length 256.
   Should such a name have a flaw on Windows, and be measured by its real bytes on POSIX?
6. **Case is ignored even where Windows doesn't ignore it.** `\\wsl$\u\DATA\x` is inside
   `\\wsl$\u\data`, which is another folder there. README.md warns of this. Should a caller be able
   to ask for exact case?
7. **`keep_both` drops a file whose name is near the limit.** The second of two 255-byte names, with
   a limit of 255, is refused as `:same_file`, which doesn't say that the length was the cause. This
   is NOTES.md's open question.
8. **Simplifying can hide a flaw.** `1:\..\a`, which Windows reads as on a drive, simplifies to `a`,
   and can then be joined inside a folder. README.md warns of this.
