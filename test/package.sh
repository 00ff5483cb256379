#!/bin/sh
# Adds the library to a new project, as a user would, and calls it from there.
set -eu
library=$(cd "$(dirname "$0")/.." && pwd)
scratch=$(mktemp -d)
trap 'rm -rf "$scratch"' EXIT

stet new "$scratch/user" tool empty
cd "$scratch/user"
stet add "$library" music/song_splits
sed 's|^import .*song_splits|import music/song_splits|' "$library/examples/demo.stet" > src/main.stet
stet run src/main.stet > printed
printf 'Mara: -1000.00\nTheo: 1000.00\n' | diff - printed
