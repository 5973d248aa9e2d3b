#!/bin/sh
# Releases small programs that import the package. A release proves more than a check or test does.
set -eu
. test/support/importer.sh

expect_release 0 <<'END'
import you/purepath { parse }

fn main() { Console.print("{parse(:posix, "/out").plan([]).size}") }
END

expect_release 'accepted: C:\out\net\xt_MARK.h
renamed: C:\out\net\xt_mark (2).h, because of entry 0' <<'END'
import you/purepath { Entry, parse }

fn main() {
  names = ["net/xt_MARK.h", "net/xt_mark.h"]
  entries = names.map(name => Entry { path: parse(:posix, name), kind: :file })
  for verdict in parse(:windows, `C:\out`).plan(entries, keep_both: true) {
    Console.print("{verdict}")
  }
}
END

expect_release /out <<END
import you/purepath { PurePath, parse }

$again

fn main() { Console.print("{again(parse(:posix, "/out"))}") }
END
