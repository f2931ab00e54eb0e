#!/bin/sh
set -eu
# However permissions are spread over a handout and the folders around it, the same people can
# reach its copy.

umask 022
printf 'term: 2027-01-11 to 2027-04-30\nmeets: Mon\n' > spring
for outer in 700 711 750 755; do
  for inner in 700 711 750 755; do
    mkdir -p "in/$outer/$inner"
    for mode in 600 640 644 755; do
      echo '{{meeting 1}}' > "in/$outer/$inner/$mode"
      chmod "$mode" "in/$outer/$inner/$mode"
    done
    chmod "$inner" "in/$outer/$inner"
  done
  chmod "$outer" "in/$outer"
done

# Prints the permissions and the name of everything in a folder.
permissions() (
  cd "$1"
  ls -ld * */* */*/* | awk '{ print substr($1, 1, 10), $NF }'
)

"$PROGRAM" in -c spring -o out > report
permissions in > expected
permissions out | diff expected -

# The copies that are already there keep theirs.
chmod -R go= in
"$PROGRAM" in -c spring -o out > report
permissions out | diff expected -
