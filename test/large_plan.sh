#!/bin/sh
set -eu
# Far more than any plan: 6,000 lessons for 5,000 meetings, and 4,000 deadlines that follow them.

mkdir in
awk 'BEGIN {
  row = "{{this number}} {{this day, iso}} %s|{{this due}}\n"
  for (i = 0; i < 2000; i++) {
    printf "{{lesson: h%d = meeting %d}}" row, i, 2 * i + 1, "h" i > "in/plan.md"
    printf "{{lesson: f%d}}" row, i, "f" i > "in/plan.md"
    printf "{{lesson: o%d, optional}}" row, i, "o" i > "in/plan.md"
    printf "{{deadline H%d = h%d}} {{deadline F%d = day after f%d}}\n", i + 2000, i, i + 2000, i > "in/work.md"
  }
  print "{{end plan}}" > "in/plan.md"
}'

# Each has 2,500 weeks.
printf 'term: 2027-01-11 to 2074-12-07\nmeets: Mon, Wed\n' > spring
printf 'term: 2026-08-31 to 2074-07-27\nmeets: Tue, Thu\n' > fall

"$PROGRAM" in -c spring -p fall -o out > report
test "$(head -n 1 out/plan.md)" = '1 2027-01-11 h0|H2000 (Jan 11)'
test "$(grep -c '|' out/plan.md)" = 5000
grep -qxF '5000 2074-12-05 f1999|F3999 (Dec 6)' out/plan.md
test "$(grep -oE '[HF][0-9]+' out/plan.md | sort | uniq -u | wc -l)" -eq 4000
test "$(grep -c '^  o[0-9]*$' report)" = 1000
