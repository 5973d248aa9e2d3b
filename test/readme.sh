#!/bin/sh
# Runs README.md's example as a user would: in a new project, which adds this package and grants it
# nothing.
set -eu
. test/support/importer.sh

new_importer

awk '/^```/ { is_example = ($0 == "```stet"); next } is_example' "$package/README.md" > tour.stet
grep -q '^test "' tour.stet || { echo "README.md has no example to run" >&2; exit 1; }
stet test tour.stet
