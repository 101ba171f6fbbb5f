#!/bin/sh
# Runs test/run.py with every graduate holding every account, which takes up to 4.5 GB of disk.
# Run it from the project's top, after building tmp/main.
set -e
project=$PWD
scratch=$(mktemp -d)
trap 'rm -r "$scratch"' EXIT
cd "$scratch"
CROWDED=200 PROGRAM="$project/tmp/main" PORT="${PORT:-18731}" "$project/test/run.py"
