#!/bin/sh
# Runs test/recording.py with a paste that takes a minute to read. PROGRAM is the built program's
# absolute path.
set -e
script=$(realpath "$(dirname "$0")/../test/recording.py")
folder=$(mktemp -d)
trap 'rm -r "$folder"' EXIT
cd "$folder"
SECONDS_A_LINE=0.03 python3 -B "$script"
