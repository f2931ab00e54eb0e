#!/bin/bash
set -eu
# A calendar can come from a pipe, with --out too.

mkdir in
echo '{{deadline essay = meeting 2, iso}}' > in/essay.md
printf 'term: 2027-01-11 to 2027-04-30\nmeets: Mon\n' > spring
printf 'term: 2026-08-31 to 2026-12-11\nmeets: Mon\n' > fall
echo 'due essay: 2027-01-14' > extensions

"$PROGRAM" in -c <(cat spring extensions) -o out > report
test "$(cat out/essay.md)" = 2027-01-14

"$PROGRAM" in -c spring -p <(cat fall) -o out > report
test "$(cat out/essay.md)" = 2027-01-18

# Runs the program on the calendar in a file, given to an option in one of the ways that a shell has.
give() {
  local way=$1 option=$2 file=$3
  shift 3
  case $way in
    name) "$PROGRAM" "$@" "$option" "$file" ;;
    link) ln -sf "$file" link && "$PROGRAM" "$@" "$option" link ;;
    input) "$PROGRAM" "$@" "$option" /dev/stdin < "$file" ;;
    descriptor) "$PROGRAM" "$@" "$option" /dev/fd/3 3< "$file" ;;
    substitution) "$PROGRAM" "$@" "$option" <(cat "$file") ;;
    piped_input) cat "$file" | "$PROGRAM" "$@" "$option" /dev/stdin ;;
    piped_descriptor) cat "$file" | "$PROGRAM" "$@" "$option" /dev/fd/0 ;;
    here_string) "$PROGRAM" "$@" "$option" /dev/fd/3 3<<< "$(cat "$file")" ;;
    # This is how some shells pass a here-document.
    removed_file) cp "$file" gone && { rm gone && "$PROGRAM" "$@" "$option" /dev/fd/3; } 3< gone ;;
    named_pipe) timeout 10 cp "$file" fifo & "$PROGRAM" "$@" "$option" fifo && wait ;;
  esac
}

# However either calendar is given, the report and the copies are those that its file gives.
mkfifo fifo
rm -r out
"$PROGRAM" in -c spring -p fall -o out > expected
mv out copies
for way in name link input descriptor substitution piped_input piped_descriptor here_string \
    removed_file named_pipe; do
  give "$way" -c spring in -p fall -o out > report
  diff expected report
  diff -r copies out
  rm -r out
  give "$way" -p fall in -c spring -o out > report
  diff expected report
  diff -r copies out
  rm -r out
done

refused() {
  local code=0
  "$@" > report 2> errors || code=$?
  test "$code" = 2
  grep -qF "can't hold an input" errors
  test ! -e out/essay.md
}

# However a calendar in --out is given, the run is refused, even if the other comes from a pipe.
mkdir out
cp spring out/calendar
for way in name link input descriptor; do
  refused give "$way" -c out/calendar in -p <(cat fall) -o out
  refused give "$way" -p out/calendar in -c <(cat spring) -o out
done

mkfifo out/fifo
refused timeout 10 "$PROGRAM" in -c out/fifo -o out
