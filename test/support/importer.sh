# Helpers for the scripts that try the package as its users do. Source this from the package's top.

package=$PWD
projects=$(mktemp -d)
trap 'rm -rf "$projects"' EXIT

# Moves to a new project, which adds this package and grants it nothing.
new_importer() {
  cd "$(mktemp -d "$projects/XXXXXX")"
  grep '^stet ' "$package/package.stet" > package.stet
  stet add "$package" you/purepath
}
