#!/bin/sh
# A project is kept by its real path, which is the one that Linux reports for a job.
set -eu
export XDG_DATA_HOME="$PWD/data"

mkdir acme
ln -s acme shortcut
"$PROGRAM" project add shortcut 'Acme Ltd'
test "$("$PROGRAM" project list)" = "Acme Ltd  $(pwd -P)/acme"

(cd acme && "$PROGRAM" project remove .)
test -z "$("$PROGRAM" project list)"

# Only she can read her projects, her decisions and her closed days, whatever her umask is.
umask 0
rm -r data
"$PROGRAM" project add acme acme
"$PROGRAM" assign 9:00 10:00 acme --date 2020-05-04
test "$(cd data/hours && stat -c %a . projects.json assignments.json | tr '\n' ' ')" = '700 600 600 '
"$PROGRAM" rename acme zenith
test "$(cd data/hours && stat -c %a projects.json assignments.json | tr '\n' ' ')" = '600 600 '
"$PROGRAM" close 2020-05-04
test "$(stat -c %a data/hours/closed.json)" = 600
