#!/bin/sh
# Runs test/large.py on a million files, in a temporary folder. PROGRAM is the program's full path.
set -e
script=$(cd "$(dirname "$0")/../test" && pwd)/large.py
folder=$(mktemp -d)
trap 'rm -rf "$folder"' EXIT
cd "$folder"
"$script" 1000000
