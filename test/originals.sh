#!/bin/sh
set -eu
# Links and permissions on a real disk. No way of naming the output may lead back to the originals.

mkdir in
echo '{{meeting 1, iso}}' > in/exam.md
cp in/exam.md original
chmod 400 in/exam.md
printf 'term: 2027-01-11 to 2027-04-30\nmeets: Mon\n' > spring

# Takes the exit code to expect, the handouts' folder and the output folder.
run() {
  code=0
  "$PROGRAM" "$2" -c spring -o "$3" > report 2> errors || code=$?
  test "$code" = "$1"
  cmp in/exam.md original
}

# A private file stays private, and its copy can be replaced.
run 0 in out
test "$(ls -l out/exam.md | cut -c 1-10)" = -rw-------

# The two folders swapped.
run 2 out in
grep -qF 'in/exam.md may be an original' errors

# The folder itself, by another name.
ln -s in alias
run 2 in alias
run 2 in alias/out
run 2 alias in
test "$(ls -A in)" = exam.md

# A copy's name is a link to its original.
ln -sf ../in/exam.md out/exam.md
run 2 in out
rm out/exam.md
ln in/exam.md out/exam.md
run 2 in out
rm out/exam.md

# A hard link that may be replaced, as its copy holds braces, isn't written through.
printf '%s\n' '\{{name}} {{meeting 1, iso}}' | tee form > in/form.md
ln in/form.md out/form.md
run 0 in out
test "$(cat out/form.md)" = '{{name}} 2027-01-11'
cmp in/form.md form

# A link among the handouts stops the run.
ln -s ../original in/link.md
run 2 in fresh
test ! -e fresh
rm in/link.md

# An exam that only its folder keeps private stays private.
mkdir -m 700 in/exams
echo 'Due {{meeting 2}}' > in/exams/final.md
run 0 in fresh
test "$(ls -ld fresh/exams | cut -c 1-10)" = drwx------
