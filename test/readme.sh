#!/bin/sh
# Runs each of README.md's examples in an empty folder. Every command has to succeed, and to print
# what the comment beside it says.
set -eu
export TZ=UTC

nosetail() { "$PROGRAM" "$@"; }

top=$PWD
examples=0
is_example=false
while IFS= read -r line; do
  case $line in
    '```sh')
      is_example=true
      examples=$((examples + 1))
      cd "$(mktemp -d "$top/example.XXXXXX")"
      unset NOSETAIL_LOT
      continue
      ;;
    '```') is_example=false ;;
  esac
  $is_example || continue

  eval "$line" > "$top/printed" < /dev/null || { echo "failed: $line"; exit 1; }
  case $line in
    *' # '*) grep -qF -- "${line#* # }" "$top/printed" || { echo "not printed: $line"; exit 1; } ;;
  esac
done < "$(dirname "$0")/../README.md"

test $examples -gt 0
