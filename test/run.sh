#!/bin/sh
set -eu
# Runs the built program, $PROGRAM, on the example course, in an empty folder.

cp -R "$(dirname "$0")/../example/." .
printf '#!/bin/sh\n' > handouts/setup.sh
chmod 755 handouts/setup.sh

"$PROGRAM" handouts --calendar fall-2026.txt --out dated > report
grep -qF '| Work plan | Sep 22 |' dated/syllabus.md
test -x dated/setup.sh

"$PROGRAM" handouts --calendar spring-2027.txt --previous fall-2026.txt --out dated > report
grep -qF '| Work plan | Feb 4 |' dated/syllabus.md
grep -qF 'Spring Break (March 8–12)' dated/syllabus.md
grep -qF 'due Thursday, February 4,' dated/project/proposal.md
grep -qF 'return it by Monday, February 8.' dated/project/proposal.md
grep -qF 'March 3–5: peer review (Mar 3), prototype (Mar 5)' report
grep -qF 'prototype (Mar 5) is now after peer review (Mar 3), and was before it' report
grep -qF 'final report: 30 working days after Mar 15, down from 38' report

# A link in the output folder mustn't lead a write back to the originals.
rm -r dated/project
ln -s ../handouts/project dated/project
code=0
"$PROGRAM" handouts --calendar spring-2027.txt --out dated 2> errors || code=$?
test "$code" = 2
grep -qF '{{deadline proposal' handouts/project/proposal.md
