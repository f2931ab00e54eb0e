#!/bin/sh
set -eu
# Runs the built program, $PROGRAM, in an empty folder.

mkdir in
echo 'Due {{deadline proposal = fifth meeting}}.' > in/a.md
printf 'term: 2027-01-11 to 2027-04-30\nmeets: Mon, Wed\n' > spring
"$PROGRAM" in --calendar spring > report
grep -q 'Monday, January 25  proposal due' report
"$PROGRAM" --help | grep -q usage
