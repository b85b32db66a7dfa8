#!/bin/sh
# Tries the built program, $PROGRAM, on real folders and streams. It runs in an empty folder.
set -eu

# Takes the exit code, the input, the output and the message to expect, and then the arguments.
expect() {
  expected_code=$1 input=$2 output=$3 message=$4
  shift 4
  code=0
  printf "$input" | "$PROGRAM" "$@" > out 2> err || code=$?
  if [ "$code" != "$expected_code" ] || [ "$(cat out)" != "$(printf "$output")" ] ||
    [ "$(cat err)" != "$message" ]; then
    echo "arguments '$*', input '$input': exit code $code, '$(cat out)', '$(cat err)'"
    exit 1
  fi
}

expect 2 '' '' 'usage: FOLDER'
expect 2 '' '' 'usage: FOLDER' db extra
[ ! -e db ]

expect 0 'add a true Moon\ncommit\n' 'pending\ncommitted 1' '' db
printf 'segment 1\nD 1 a true Moon\nT moon 1:0\nE e991772d\n' | cmp - db/seg-1
printf '38592b92 C 1 1 1 -\n' | cmp - db/journal

ln -s db link
for spelling in db/ ./db db/. "$PWD/db" link link/; do
  expect 0 'search moon' 'hits 1 a' '' "$spelling"
done
(cd db && [ "$(echo 'search moon' | "$PROGRAM" .)" = 'hits 1 a' ])

expect 0 'segments\n' 'segments' '' --help
expect 0 'show \377\nshow a\r\nshow a\n' 'error syntax\nerror syntax\nclaim a true Moon' '' db

touch file
expect 4 '' '' 'storage' file
expect 4 '' '' 'storage' no/parent
[ ! -e no ]

if [ -w /dev/full ]; then
  code=0
  echo segments | "$PROGRAM" db > /dev/full 2> err || code=$?
  [ "$code" = 4 ]
  [ "$(cat err)" = storage ]
fi

rm db/seg-1
expect 3 '' '' 'missing seg-1' db
