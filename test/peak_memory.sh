#!/bin/sh
# Runs each case of support/peak_memory.stet in its own process, so that the peak is that case's.
set -e
folder=$(mktemp -d)
trap 'rm -rf "$folder"' EXIT
stet build support/peak_memory.stet -o "$folder/peak_memory"

names=$("$folder/peak_memory")
status=0
for name in $names; do
  "$folder/peak_memory" "$name" || status=1
done
exit $status
