#!/bin/sh
# Surveys in a process that's short of memory, which a test can't simulate.
set -e
folder=$(mktemp -d)
trap 'rm -rf "$folder"' EXIT
stet build tests/programs/short_of_memory.stet --dev -o "$folder/main"
STET_MEMORY=256M "$folder/main"
