#!/bin/bash
set -eu
# A calendar can come from a pipe, with --out too.

mkdir in
echo '{{deadline essay = meeting 2, iso}}' > in/essay.md
printf 'term: 2027-01-11 to 2027-04-30\nmeets: Mon\n' > spring
printf 'term: 2026-08-31 to 2026-12-11\nmeets: Mon\n' > fall
echo 'due essay: 2027-01-14' > extensions

"$PROGRAM" in -c <(cat spring extensions) -o out > report
test "$(cat out/essay.md)" = 2027-01-14

"$PROGRAM" in -c spring -p <(cat fall) -o out > report
test "$(cat out/essay.md)" = 2027-01-18
