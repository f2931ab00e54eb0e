#!/bin/sh
set -eu
# Far more than any course: 10,000 deadlines in 500 handouts, each depending on the one defined next.

mkdir in
awk 'BEGIN {
  for (i = 0; i < 10000; i++) {
    file = sprintf("in/%03d.md", i / 20)
    printf "Due {{deadline e%d = 3 days after e%d, later if closed, iso}}.\n", i, i + 1 > file
    if (i % 20 == 19) close(file)
  }
}'
printf 'term: 2026-08-31 to 2026-12-11\nmeets: Mon\n' > fall
printf 'term: 2027-01-11 to 2027-04-30\nmeets: Mon\n' > spring

# Monday leads to Thursday, and Thursday to Sunday and so to Monday. That makes 5,000 weeks.
echo '{{e10000 = first meeting}}' > in/last.md
"$PROGRAM" in -c spring -p fall -o out > report
test "$(head -n 1 out/000.md)" = 'Due 2122-11-09.'

# Each calendar sets every deadline, on a Saturday.
awk 'BEGIN { for (i = 0; i < 10000; i++) printf "due e%d: 2026-09-05\n", i }' | cat fall - > fall_due
awk 'BEGIN { for (i = 0; i < 10000; i++) printf "due e%d: 2027-01-16\n", i }' | cat spring - > spring_due
"$PROGRAM" in -c spring_due -p fall_due -o out > report
test "$(cat out/[0-9]*.md | grep -cxF 'Due 2027-01-18.')" = 10000
test "$(grep -c 'set by the calendar, moved from Saturday, January 16$' report)" = 10000

echo '{{e10000 = e0}}' > in/last.md
code=0
"$PROGRAM" in -c spring -o circular 2> errors || code=$?
test "$code" = 1
test "$(grep -c 'circular definition' errors)" = 1
test ! -e circular
