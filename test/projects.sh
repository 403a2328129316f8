#!/bin/sh
# A project is kept by its real path, which is the one that Linux reports for a job.
set -eu
export XDG_DATA_HOME="$PWD/data"

mkdir acme
ln -s acme shortcut
"$PROGRAM" project add shortcut 'Acme Ltd'
test "$("$PROGRAM" project list)" = "Acme Ltd  $(pwd -P)/acme"

(cd acme && "$PROGRAM" project remove .)
test -z "$("$PROGRAM" project list)"
