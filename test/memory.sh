#!/bin/sh
# Measures a built program that plans one deep file, and then many short ones that clash with it.
set -eu
. test/support/importer.sh

[ -x /usr/bin/time ] || { echo "GNU time isn't installed" > "$SKIP_FILE"; exit 0; }

new_importer
mkdir src
cat > src/main.stet <<'END'
import you/purepath { Entry, parse }

fn report(depth: Size, count: Size, longest_name: Size?, longest_path: Size?) {
  deep = Entry { path: parse(:posix, "a/".repeat(depth) + "x"), kind: :file }
  entries = [deep] + List.filled(count, Entry { path: parse(:posix, "a"), kind: :file })
  verdicts = parse(:posix, "/o").plan(entries, false, longest_name, longest_path)
  :accepted(path) = verdicts[0] else panic("the deep file was refused")
  clashes = verdicts.count(verdict => {
    verdict is :refused(:clash(clash))
      and clash.kind == :file_on_folder
      and clash.position == 0
      and clash.path.components == path.components
  })

  Console.print("{path.text().size} bytes, {clashes} clashes")
}

fn main() {
  if Env.args() is ["limited"] {
    report(2_000, 20_000, 255, 4_095)
  } else {
    report(16_000, 16_000, none, none)
  }
}
END
stet build

expect_small() {
  /usr/bin/time -f %M -o peak tmp/main "$1" > printed
  echo "$2" | diff - printed
  megabytes=$(($(cat peak) * 1024 / 1000000))
  echo "the $1 plan took $megabytes MB"
  [ "$megabytes" -lt 100 ]
}

expect_small limited '4004 bytes, 20000 clashes'
expect_small unlimited '32004 bytes, 16000 clashes'
