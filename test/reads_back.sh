#!/bin/sh
# Releases a program whose claim rests on the public proof that a printed path reads back.
set -eu
. test/support/importer.sh

expect_release /out <<'END'
import you/purepath { PurePath, parse }

fn again(path: PurePath) -> PurePath {
  claim succeeds and result == path

  proof purepath.reads_back(path)
  parse(path.dialect, path.text())
}

fn main() { Console.print("{again(parse(:posix, "/out"))}") }
END
