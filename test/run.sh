#!/bin/sh
# Tests the built program, $PROGRAM, on real files. It runs in an empty folder.
set -eu

# Runs a command, saves what it prints in the files stdout and stderr, and checks its exit code.
expect_exit() {
  expected_code=$1
  shift
  code=0
  "$@" > stdout 2> stderr || code=$?
  if [ "$code" != "$expected_code" ]; then
    echo "$*: expected exit code $expected_code, but got $code: $(cat stderr)"
    exit 1
  fi
}

expect_text() {
  grep -qF -- "$2" "$1" || { echo "expected '$2' in $1, but got: $(cat "$1")"; exit 1; }
}

mkdir -p in/de
warning='::: warning\r\nIsolate the {{model:%s}} before you open its brake.\r\n:::'
printf "\357\273\277$warning\r\n\r\nThe end.\r\n" EX-200 > in/a.md
printf "# Prüfung\n\n$warning" EX-900 > 'in/de/Prüfung 1.txt'
: > in/empty.md

expect_exit 0 "$PROGRAM" extract in library
expect_text library/manuals/a.md '@fragment 0001 {{model:EX-200}}'
expect_exit 0 "$PROGRAM" expand library back
diff -r in back

# An edit to a fragment reaches every manual.
sed 's/Isolate/Lock out/' library/fragments/0001.md > edited
mv edited library/fragments/0001.md
mkdir empty
expect_exit 0 "$PROGRAM" expand library empty
expect_text empty/a.md 'Lock out the {{model:EX-200}}'
expect_text 'empty/de/Prüfung 1.txt' 'Lock out the {{model:EX-900}}'

# An update reads the folder that --add names, and keeps the edit.
mkdir new
printf "$warning" EX-50 | sed 's/Isolate/Lock out/' > new/b.md
expect_exit 0 "$PROGRAM" update --add new library updated
expect_text updated/manuals/b.md '@fragment 0001 {{model:EX-50}}'
diff -r library/fragments updated/fragments
expect_exit 0 "$PROGRAM" expand updated all
cp new/b.md empty
diff -r empty all
ln -s new way
expect_exit 2 "$PROGRAM" update library way/out --add new

# Nothing is overwritten, and no link is followed out of the manuals' folder.
expect_exit 3 "$PROGRAM" expand library in
diff -r in back
ln -s in/de shortcut
expect_exit 2 "$PROGRAM" extract in shortcut/out
diff -r in back
expect_exit 1 "$PROGRAM" extract library/manuals again
ln -s ../back/a.md in/link.md
expect_exit 2 "$PROGRAM" extract in again
test ! -e again

expect_exit 0 "$PROGRAM" --help
expect_text stdout usage
