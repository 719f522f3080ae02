#!/bin/sh
# Checks that a built program lists the pentominoes' packings of 6 by 10 within a minute, and their
# distinct packings within another. `stet test --scripts` would time a slower, development build.
set -eu

cd "$(dirname "$0")/.."
folder=$(mktemp -d)
trap 'rm -rf "$folder"' EXIT

stet build slow/pentominoes.stet -o "$folder/pentominoes"
"$folder/pentominoes"
