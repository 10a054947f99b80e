#!/bin/sh
# Surveys damaged counts within limits on time and memory. This needs an optimized build, since the
# reader alone takes a minute in a script's.
set -e
folder=$(mktemp -d)
trap 'rm -rf "$folder"' EXIT
stet build tests/programs/damaged_counts.stet -o "$folder/main"
"$folder/main"
