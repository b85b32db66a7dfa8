#!/bin/sh
# Tries the built program, $PROGRAM, on real folders and streams. It runs in an empty folder.
set -eu

# Takes the exit code, the input, the output and the message to expect, and then the arguments.
expect() {
  expected_code=$1 input=$2 output=$3 message=$4
  shift 4
  code=0
  printf "$input" | "$PROGRAM" "$@" > out 2> err || code=$?
  if [ "$code" != "$expected_code" ] || [ "$(cat out)" != "$(printf "$output")" ] ||
    [ "$(cat err)" != "$message" ]; then
    echo "arguments '$*', input '$input': exit code $code, '$(cat out)', '$(cat err)'"
    exit 1
  fi
}

expect 2 '' '' 'usage: FOLDER'
expect 2 '' '' 'usage: FOLDER' db extra
[ ! -e db ]

expect 0 'add a true Moon\ncommit\n' 'pending\ncommitted 1' '' db
printf 'segment 2\nD 1 a true Moon\nT moon 1:0\nE 4c991c41\n' | cmp - db/seg-1
printf '38592b92 C 1 1 1 -\n' | cmp - db/journal

ln -s db link
for spelling in db/ ./db db/. "$PWD/db" link link/; do
  expect 0 'search moon' 'hits 1 a' '' "$spelling"
done
(cd db && [ "$(echo 'search moon' | "$PROGRAM" .)" = 'hits 1 a' ])

expect 0 'segments\n' 'segments' '' --help
expect 0 'show \377\nshow a\r\nshow a\n' 'error syntax\nerror syntax\nclaim a true Moon' '' db

touch file
expect 4 '' '' 'storage' file
expect 4 '' '' 'storage' no/parent
[ ! -e no ]

if [ -w /dev/full ]; then
  code=0
  echo segments | "$PROGRAM" db > /dev/full 2> err || code=$?
  [ "$code" = 4 ]
  [ "$(cat err)" = storage ]
fi

# A link in place of a file isn't followed, and the only message is the spec's.
for name in seg-1 journal; do
  mv "db/$name" outside
  ln -s ../outside "db/$name"
  expect 4 'segments\n' '' 'storage' db
  mv outside "db/$name"
done

# FOLDER is a link, which is pointed at another index once the driver has answered.
expect 0 'add p true x\ncommit\nadd q true x\ncommit\n' 'pending\ncommitted 1\npending\ncommitted 2' '' other
mkfifo replies
{
  echo segments
  read -r _
  ln -sfn other link
  printf 'add b true moon\ncommit\n'
  exec > /dev/null
  cat
} < replies | "$PROGRAM" link > replies
expect 0 'search moon' 'hits 2 a b' '' db
expect 0 'search x' 'hits 2 p q' '' other

# While one driver has the folder, another is turned away, by any path, and changes nothing.
ln -sfn db link
{
  echo segments
  read -r _
  exec 3>&1 >&2
  cp -r db found
  for spelling in db db/ ./db db/. "$PWD/db" link link/; do
    expect 5 'retract a\ncommit\n' '' 'busy' "$spelling"
  done
  diff -r db found
  rm -r found
} < replies | "$PROGRAM" db > replies
[ ! -e found ]
expect 0 'search moon' 'hits 2 a b' '' db

# A journal that can't be renewed by a copy is mended in place, and keeps its records.
cp other/journal records
printf torn >> other/journal
mkdir other/journal.tmp
expect 0 'search x' 'hits 2 p q' '' other
cmp records other/journal
rmdir other/journal.tmp

# A journal that's emptied or has lost the end of its checkpoint is refused, and nothing is changed.
expect 0 'checkpoint\n' 'checkpointed' '' other
touch other/commit.tmp
for size in -1 0; do
  truncate -s "$size" other/journal
  cp -r other found
  expect 3 'segments\n' '' 'damaged journal' other
  diff -r other found
  rm -r found
done

rm db/seg-1
expect 3 '' '' 'missing seg-1' db
