#!/bin/sh
# Runs the built program, $PROGRAM, on the example, and then on what only a real disk can hold.
set -eu

cp -R "$(dirname "$0")/../example/." .

check() {
  code=0
  "$PROGRAM" search.json applications > out || code=$?
  [ "$code" = 1 ] || { echo "expected exit code 1, but got $code"; exit 1; }
}

expect_text() {
  grep -qF -- "$1" out || { echo "expected '$1', but got: $(cat out)"; exit 1; }
}

check
diff report.txt out
diff -r "$(dirname "$0")/../example/applications" applications

# A report that was lost mustn't pass for one that was read.
if [ -c /dev/full ]; then
  code=0
  "$PROGRAM" search.json applications > /dev/full 2> /dev/null || code=$?
  [ "$code" = 3 ] || { echo "expected exit code 3, but got $code"; exit 1; }
fi

# A link could pass off another applicant's file, and a pipe would never end.
ln -s ../0417/doc4.txt applications/perez_ana/link.txt
mkfifo applications/perez_ana/pipe.txt
check
expect_text 'Unreadable: link.txt'
expect_text 'Unreadable: pipe.txt'
grep -v 'Unreadable: ' out | diff report.txt -
