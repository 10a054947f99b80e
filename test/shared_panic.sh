#!/bin/sh
# Checks what README.md says of a panic while a shared value is edited, which would end a test.
set -e
folder=$(mktemp -d)
trap 'rm -rf "$folder"' EXIT
stet build tests/programs/shared_panic.stet --dev -o "$folder/main"
test "$("$folder/main")" = "1 crashed"

code=0
"$folder/main" inside >"$folder/printed" || code=$?
test "$code" = 101
test ! -s "$folder/printed"
