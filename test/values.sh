#!/bin/sh
# Checks that an importer can read, compare and print the values that the calls return. The
# package's own tests can't show that, since they may see more of a type than an importer does.
set -eu
. test/support/importer.sh

new_importer
cat > values.stet <<'END'
import you/purepath { parse }

test "single paths" {
  out = parse(:windows, "c:/build/out")
  expect out.root == :drive('C') and out.components == ["build", "out"]

  // join_inside is the call for a path that you don't trust.
  expect out.join_inside(parse(:posix, "lib/a.o")).text() == `C:\build\out\lib\a.o`
  expect out.join_inside(parse(:posix, "../out2")) fails :escapes

  expect not parse(:posix, "/data2").is_inside(parse(:posix, "/data"))
  expect parse(:posix, "a/b/../c").simplify().convert(:windows).text() == `a\c`
  expect parse(:posix, "src/aux.c").convert(:windows) fails :component(problem)
    and problem.component == "aux.c"

  // A path with a root moves to another dialect by naming a folder on each side.
  file = parse(:posix, "/mnt/c/build/log")
  expect file.rebase(parse(:posix, "/mnt/c"), parse(:windows, `C:\`)).text() == `C:\build\log`

  // A root prints as it starts a plain path, and so does a share.
  app = parse(:windows, "//nas/builds/app")
  expect "{app.root}" == `\\nas\builds\`
  expect app.root is :share(share) and "{share}" == `\\nas\builds\`
  long = parse(:windows, `\\?\UNC\nas\builds\app`)
  expect "{long.root}" == `\\nas\builds\`
}

test "a plan" {
  out = parse(:windows, `C:\out`)
  names = ["net/xt_MARK.h", "net/xt_mark.h", "NET/ipv4.h"]
  entries = names.map(name => purepath.Entry { path: parse(:posix, name), kind: :file })
  verdicts = out.plan(entries, longest_name: 255, longest_path: 259)

  expect verdicts[0] is :accepted(path) and "{path}" == `C:\out\net\xt_MARK.h`
  expect verdicts[1] is :refused(:clash(clash))
    and clash.kind == :same_file
    and "{clash}" == `the path is the same file as entry 0, "C:\out\net\xt_MARK.h"`

  // The earlier path is shared between clashes, so compare it by its `.value`.
  expect verdicts[1] is :refused(:clash(clash)) and verdicts[0] == :accepted(clash.path.value)

  // A folder keeps its first spelling, so write to the path that you're given.
  expect verdicts[2] is :accepted(path) and "{path}" == `C:\out\net\ipv4.h`
}

test "keeping both" {
  out = parse(:windows, `C:\out`)
  names = ["net/xt_MARK.h", "net/xt_mark.h", "NET/XT_MARK.H"]
  entries = names.map(name => purepath.Entry { path: parse(:posix, name), kind: :file })

  lines = out.plan(entries, keep_both: true).map(verdict => match verdict {
    :accepted(path) => "write {path}"
    :renamed(renaming) => "write {renaming.path}, as {names[renaming.position]} has its name"
    :refused(refusal) => "skip: {refusal}"
  })

  expect lines == [
    `write C:\out\net\xt_MARK.h`,
    `write C:\out\net\xt_mark (2).h, as net/xt_MARK.h has its name`,
    `write C:\out\net\XT_MARK (3).H, as net/xt_MARK.h has its name`,
  ]
}
END
stet test values.stet
