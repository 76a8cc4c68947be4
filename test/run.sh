#!/bin/sh
# Tries the built program, $PROGRAM, on what only a real system has: links, pipes, odd names, locks
# and files that are still open. It runs in an empty folder.
set -eu

# Runs a command, saves what it prints in the files out and err, and checks its exit code.
expect_exit() {
  expected_code=$1
  shift
  code=0
  "$@" > out 2> err || code=$?
  if [ "$code" != "$expected_code" ]; then
    echo "$*: expected exit code $expected_code, but got $code: $(cat err)"
    exit 1
  fi
}

expect_text() {
  grep -qF -- "$2" "$1" || { echo "expected '$2' in $1, but got: $(cat "$1")"; exit 1; }
}

thin() {
  "$PROGRAM" thin "$1" --tides tides.csv --events events.csv --budget "$2"
}

python3 "$(dirname "$0")/bay.py" . 2026-01
days=bay/2026/01

# Of January's 1,488 recordings, one day's 48 are behind a link, and one is still being written.
mv $days/02 outside
ln -s "$PWD/outside" $days/02
open_file=$days/31/fundy_20260131T233000Z.wav
exec 3>> $open_file
mkfifo bay/20260101T000100Z.wav
echo 'Moored at berth D.' > bay/notes.txt
odd_folder=$(printf 'caf\351')
mv $days/03 "bay/$odd_folder"

expect_exit 1 flock bay "$PROGRAM" thin bay --tides tides.csv --events events.csv --budget 0B
expect_text err busy
test ! -e bay/fairsample.ledger

# While a first run has the whole tree, a folder inside it isn't free to be thinned.
expect_exit 1 flock bay "$PROGRAM" thin $days --tides tides.csv --events events.csv --budget 0B
expect_text err busy
test ! -e $days/fairsample.ledger

expect_exit 3 thin bay 0B
expect_text out '1,439 new'
expect_text err 'still being written'
test "$(ls outside | wc -l)" = 48
test -f $open_file -a -p bay/20260101T000100Z.wav -a -f bay/notes.txt
LC_ALL=C grep -q "^$odd_folder/" bay/weights.csv

# The archive can be moved, rearranged and named through a link.
exec 3>&-
mv bay moved
mv moved/2026 moved/old
ln -s moved link
expect_exit 0 thin link/ 1TB
expect_text out '1 new, 0 to remove'
test "$(LC_ALL=C awk -F, 'NR > 1 { sum += $2 } END { print sum }' moved/weights.csv)" = 1440

expect_exit 1 thin moved/old 0B
expect_text err "inside another"

# Without the ledger, its weights.csv stops a run on a folder inside it or on one above.
mkdir site
mv moved site/
mv site/moved/fairsample.ledger lost.ledger
ln -s "site/moved/$odd_folder" odd_link
for top in site site/moved/old/01 odd_link; do
  expect_exit 1 thin $top 0B
  expect_text err "weights.csv lists $top/"
  test ! -s out -a ! -e $top/fairsample.ledger
done

# A pipe of that name isn't waited on.
rm site/moved/weights.csv
mkfifo site/moved/weights.csv
for top in site site/moved/old; do
  expect_exit 0 "$PROGRAM" plan $top --tides tides.csv --events events.csv --budget 1TB
done

rm tides.csv
expect_exit 2 thin site 0B
expect_text err 'no such file or folder'

expect_exit 0 "$PROGRAM" --help
expect_text out usage
