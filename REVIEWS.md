# Reviews

## 2027-01-07, of 06b8803

**No bug found.** Everything was tried through a separate program that imports the package.

- Parsed and simplified 1.1 million short Windows texts, and ran `join`, `join_inside` and
  `relative_to` on 300,000 pairs in both dialects. What they accepted led where Python's `ntpath`
  and `posixpath` say.
- Compared 60,000 plans with a new model, written in Python: all three kinds of matching, tight
  limits, names that already have numbers, and `keep_both` on and off. Every verdict agreed.
- Planned each character of Unicode 14 beside its other cases, and with loose matching beside its
  normal forms. Only `ı` and `I` stay apart, as Unicode's folding says.
- Planned 46,872 real files twice over into a Windows folder. No two paths came out alike.
- Timed 400,000 copies of a name, numbers that are taken or run out, chains such as `a (2) (2)`,
  640,000 accents on one letter, and long targets. Each plan took under a second.

Nothing was tried on Windows or on a Mac.

### For the owner to decide

These follow the written rules, but could hurt a user. The worst is first.

1. **A small hostile list can use up memory,** since each clash carries its own copy of the earlier
   path. In `/o`, the file `a/a/…/x`, 8,000 folders deep, and then 8,000 files called `a` are 32 KB
   of names, and took 2.4 GB. Doubling the list takes four times as much. Linux's limits (255 and
   4,095) don't stop it: 2,000 deep and 20,000 files, 44 KB, took 1.5 GB. With a path limit of 259,
   as many files took 0.1 GB. Should a clash be cheaper?
2. **`is_inside` can be fooled by a link that's outside the base.** `/tmp/link/../../data/x` is
   inside `/data`. On a real disk, with no link under `data`, such a path opened a file elsewhere.
   README.md only warned of links under the base. What `join_inside` returns was safe. Should a
   parent step on the way to the base be refused?
3. **Turning on `keep_both` can leave out files that are kept with it off.** In `C:\out`, take `a`,
   `A`, `a (2)/x` and `a (2)/y`. With it off, only `A` is refused. With it on, `A` becomes `A (2)`,
   and the whole folder `a (2)` is refused. A later file that's really called `a (2).txt` likewise
   loses that name to another file. Should a number avoid the names of later entries?
4. **Two accepted paths may still be one place on a real volume,** with no warning. On Windows,
   `Program Files/x` and `PROGRA~1/x` are both accepted, and `GIT~1` converts. With loose matching,
   so are `.git/config` and the same with U+200C after the `g`, a character that HFS+ ignores.
   Should a plan refuse such names?
5. **A POSIX name that isn't UTF-8 has no rule.** Stet's `decode_file_name` turns each stray byte
   into a private-use character. So Latin-1 `café` converts to Windows as `caf` and U+10FEE9, with
   no error, and a name of 64 such bytes is refused under a POSIX limit of 255, with length 256.
   Should such a name have a flaw on Windows, and be measured by its real bytes on POSIX?
6. **Case is ignored even where Windows doesn't ignore it.** `\\wsl$\u\DATA\x` is inside
   `\\wsl$\u\data`, which is another folder there. README.md warns of this. Should a caller be able
   to ask for exact case?
7. **`keep_both` drops a file whose name is near the limit.** The second of two 255-byte names, with
   a limit of 255, is refused as `:same_file`, which doesn't say that the length was the cause. This
   is NOTES.md's open question.
8. **Simplifying can hide a flaw.** `1:\..\a`, which Windows reads as on a drive, simplifies to `a`,
   and can then be joined inside a folder. README.md warns of this.

## 2027-01-07, of 378d83f

**Two bugs, both in importing the package.** No call gave a wrong answer. The gate sees neither.

### Bugs

1. **A program that calls `plan` can't be released.** In a new folder, with `stet 55` as its
   package.stet, run `stet add DIR you/purepath`, save this as src/main.stet, and run
   `stet release`.

   ```stet
   import you/purepath { parse }

   fn main() { Console.print("{parse(:posix, "/out").plan([]).size}") }
   ```

   It should be released, since SPEC.md asks for "a package that other programs import", README.md
   says to add it this way, and the program has no claim of its own. Instead nothing is built, and
   it exits with 1:

   ```
   release: FAILED: 3 claims aren't proved (deps/you.purepath/converting.stet:78,
   deps/you.purepath/numbering.stet:35, deps/you.purepath/proofs/numbered_keys.stet:80).
   ```

   A copy of demo/main.stet fails in the same way there. So does the program above with
   `--fresh --thorough`, after `stet prove deps` (which passes), or with the package marked
   `trusted`. `stet build` works, and so does a release inside this project. A program that makes
   any of the other calls is released. The one above was released with the package as of b767003,
   and already wasn't as of 6d3f415.

2. **An importer can't use the public proof `reads_back`.** In such a project, import `PurePath`
   too, and have `main` call this:

   ```stet
   fn again(path: PurePath) -> PurePath {
     claim succeeds and result == path

     proof purepath.reads_back(path)
     parse(path.dialect, path.text())
   }
   ```

   It should be released, since that's the lemma's own claim, and README.md's first proved rule.
   Instead the release fails with "the proof obligation on round_trip.stet:20 isn't proved". A claim
   that rests on `join_inside` was proved. `stet publish` warns `not-assumed` of many more claims.

### What else was tried

- Unpacked 400 lists of 100 awkward POSIX entries onto a real disk, with `keep_both`. Each of the
  12,328 files that were kept had its own contents at its planned path, and none was outside.
- Planned the paths from 8,082 plans again, under verbatim, relative and other odd targets. All were
  accepted unchanged. A development build and an optimized one agreed on 10,000 plans.
- Ran 167 cases from Go's tests of Windows paths. Each difference follows a written rule.
- Planned Unicode 17's case pairs, from Rust's tables. As before, only `ı` and `I` stay apart.
- Timed paths of 2 million components, a message with 2 million escapes, and lists of up to 500,000
  files that share long prefixes or clash in every folder. The slowest took 1.1 seconds.
- Tried to build or edit a `PurePath` from outside, which the compiler refuses.

Nothing was tried on Windows or a Mac, or as JavaScript.

### For the owner to decide

The eight questions above are still open. These two also follow the written rules.

9. **The limits don't always measure what a system does.** With the demo's 255 and 259, a folder
   whose path has 259 units is accepted, though Windows documents 247 for making one. Under the
   target `.`, so is a path of 259, to which Windows adds the current folder. With `is_loose` and a
   limit of 255, a name of 86 Chinese characters is refused as 258 bytes, though HFS+ allows 255
   UTF-16 units. Should README.md warn of these, or should a plan have more options?
10. **A plan accepts a name that Stet can't write,** which adds to question 5. `caf`, U+10FEC3 and
    U+10FEA9 is Stet's escaped form of the bytes of `café`. A POSIX plan accepts both names, and
    `io.save` then fails on the escaped one as invalid. No file was overwritten. Should README.md
    say to pass an archive's names through `decode_file_name`?
