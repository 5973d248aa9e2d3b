#!/bin/sh
# Follows README.md's example as a user would, and checks that it prints what's shown there.
set -eu
. test/support/importer.sh

# Prints README.md's code block number $2 in the language $1, and fails if there's none.
block() {
  awk -v fence="\`\`\`$1" -v wanted="$2" '
    /^```/ { is_wanted = ($0 == fence && ++seen == wanted); next }
    is_wanted { print; is_found = 1 }
    END { exit !is_found }' "$package/README.md"
}

setup=$(block sh 1)
run=$(block sh 2)

cd "$projects"
ln -s "$package" purepath
eval "$setup"
block stet 1 > src/main.stet
eval "$run" > "$projects/printed"
block text 1 | diff - "$projects/printed"
