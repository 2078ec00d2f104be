#!/bin/sh
# Runs test/large.py on two million files, which takes some minutes. PROGRAM is the built program's
# full path.
set -eu
project=$(cd "$(dirname "$0")/.." && pwd)
work=$(mktemp -d)
trap 'rm -rf "$work"' EXIT
cd "$work"
"$project/test/large.py" 2000000 16
