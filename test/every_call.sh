#!/bin/sh
# Releases a program that makes a claim on each call, cites each public proof, and must not panic.
# Its release has to prove again what the package claims, with less to go on than `stet prove` has.
set -eu
. test/support/importer.sh

program=$(cat <<END
must not panic

import you/purepath { Dialect, Entry, PurePath, Verdict, parse }

$again

fn from_itself(path: PurePath) -> PurePath? {
  claim succeeds

  if path.components.has("..") or not path.problems(path.dialect).is_empty() { return none }
  proof purepath.accepts_ordinary_paths(path, path)
  path.relative_to(path)
}

fn resolved(base: PurePath, other: PurePath) -> PurePath {
  claim if succeeds and other.root is :relative { result.is_absolute() == base.is_absolute() }

  base.join(other).simplify()
}

fn converted(path: PurePath, dialect: Dialect) -> PurePath {
  claim if succeeds { result.components == path.components }

  path.convert(dialect)
}

fn joined(base: PurePath, other: PurePath) -> PurePath {
  claim if succeeds { result.components.starts_with(base.components) }

  base.join_inside(other)
}

fn moved(path: PurePath, from: PurePath, to: PurePath) -> PurePath {
  claim if succeeds { result.root == to.root }

  path.rebase(from, to)
}

fn planned(target: PurePath, entries: [Entry], keep_both: Bool) -> List<Verdict> {
  claim result.size == entries.size
  claim every verdict in result { if verdict is :accepted(path) { path.is_inside(target) } }
  claim every i in 0..result.size { if result[i] is :renamed(_) { keep_both } }
  claim every i in 0..result.size {
    if result[i] is :refused(:clash(clash)) { clash.path.root == target.root }
  }

  target.plan(entries, keep_both: keep_both)
}

fn main() {
  out = parse(:posix, "/out")
  name = parse(:posix, "a")
  Console.print("{again(out)} {from_itself(out) else out} {resolved(out, name)}")
  Console.print("{moved(joined(out, name), out, converted(name, :windows))}")
  for verdict in planned(out, [Entry { path: name, kind: :file }], true) {
    Console.print("{verdict}")
  }
}
END
)

names=$(public_names 'fn|proof fn')
[ -n "$names" ] || { echo "found no public calls" >&2; exit 1; }
for name in $names; do
  case "$program" in
    *[.\ ]"$name("*) ;;
    *) echo "the program should use $name too" >&2; exit 1 ;;
  esac
done

printf '%s\n' "$program" | expect_release '/out . /out/a
a\a
accepted: /out/a'
