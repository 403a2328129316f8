#!/bin/sh
# Runs the test of a long paste with a program that takes a minute to read it. PROGRAM is the built
# program's absolute path.
set -e
script=$(realpath "$(dirname "$0")/../test/recording.py")
folder=$(mktemp -d)
trap 'rm -r "$folder"' EXIT
cd "$folder"
SECONDS_A_LINE=0.03 python3 -B "$script" \
  a_paste_into_a_slow_program_counts_when_it_begins_and_a_later_key_does_too
