#!/bin/sh
# Tests the exit codes of the built program, $PROGRAM. It runs in an empty folder.
set -eu

expect_exit() {
  expected_code=$1
  shift
  code=0
  "$@" > out 2> err || code=$?
  if [ "$code" != "$expected_code" ]; then
    echo "$*: expected exit code $expected_code, but got $code: $(cat err)"
    exit 1
  fi
}

printf 'id,basin,value\nb1,Avon,100\n' > buildings.csv
printf 'id,rain\ns1,2\n' > storms.csv
expect_exit 1 "$PROGRAM" report buildings.csv storms.csv --dir studies/work --model m1
grep -qx 'Avon,b1,s1,not_ordered,,' studies/work/report/gaps.csv

# A list may have no path of its own, as with a shell's <(...) or a long here-document.
cat buildings.csv | expect_exit 1 "$PROGRAM" report /dev/fd/0 storms.csv --dir piped --model m1
cmp piped/report/gaps.csv studies/work/report/gaps.csv

cp storms.csv deleted.csv
exec 3< deleted.csv
rm deleted.csv
expect_exit 1 "$PROGRAM" report buildings.csv /dev/fd/3 --dir deleted --model m1
cmp deleted/report/gaps.csv studies/work/report/gaps.csv

# A link may lead from one place in the work folder to another.
touch piped/latest.csv
ln -sf ../latest.csv piped/report/gaps.csv
expect_exit 1 "$PROGRAM" report buildings.csv storms.csv --dir piped --model m1
cmp piped/latest.csv studies/work/report/gaps.csv

expect_exit 2 "$PROGRAM" report missing.csv storms.csv --dir work --model m1
grep -q 'no such file or folder' err

expect_exit 0 "$PROGRAM" --help
grep -q usage out
