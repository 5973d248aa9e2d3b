#!/bin/sh
# Checks that an importer can print each public type. The package's own tests can't show that, since
# they're allowed to print a type by its parts.
set -eu
. test/support/importer.sh

types=$(public_names 'type|data')
[ -n "$types" ] || { echo "found no public types" >&2; exit 1; }

new_importer

{
  echo 'import you/purepath'
  for type in $types; do
    name=$(echo "$type" | tr '[:upper:]' '[:lower:]')
    printf '\npub fn show_%s(value: purepath.%s) -> Text { "{value}" }\n' "$name" "$type"
  done
} > showing.stet
stet check showing.stet
