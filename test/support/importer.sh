# Helpers for the scripts that try the package as its users do. Source this from the package's top.

package=$PWD
projects=$(mktemp -d)
trap 'rm -rf "$projects"' EXIT

# Prints the name of each public declaration whose keyword matches $1, as in 'type|data'.
public_names() {
  sed -nE "s/^pub ($1) ([A-Za-z]+\.)?([A-Za-z0-9_]+).*/\3/p" \
    purepath.stet $(grep -l '^part of purepath$' ./*.stet proofs/*.stet)
}

# A function for an importer, whose claim rests on the public proof that a printed path reads back.
again='fn again(path: PurePath) -> PurePath {
  claim succeeds and result == path

  proof purepath.reads_back(path)
  parse(path.dialect, path.text())
}'

# Moves to a new project, which adds this package and grants it nothing.
new_importer() {
  cd "$(mktemp -d "$projects/XXXXXX")"
  grep '^stet ' "$package/package.stet" > package.stet
  stet add "$package" you/purepath
}

# Releases the program on standard input in a new project, and checks that it prints $1. A user's
# machine has none of this one's proofs, so the cache is left out.
expect_release() {
  source=$(cat)
  new_importer
  mkdir src
  printf '%s\n' "$source" > src/main.stet
  stet release --fresh
  out/main > printed
  printf '%s\n' "$1" | diff - printed
}
