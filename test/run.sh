#!/bin/sh
# Runs the built program, $PROGRAM, on the example, and then on what only a real disk can hold.
set -eu

cp -R "$(dirname "$0")/../example/." .

check() {
  code=0
  "$PROGRAM" search.json applications "$@" > out || code=$?
  [ "$code" = 1 ] || { echo "expected exit code 1, but got $code"; exit 1; }
}

expect_text() {
  grep -qF -- "$1" out || { echo "expected '$1', but got: $(cat out)"; exit 1; }
}

# README.md shows this report in full.
check
diff report.txt out
sed -n '/^    0417: /,/^    4 packets: /s/^\(    \)\{0,1\}//p' "$(dirname "$0")/../README.md" | diff - out
diff -r "$(dirname "$0")/../example/applications" applications

# A report that was lost mustn't pass for one that was read.
if [ -c /dev/full ]; then
  code=0
  "$PROGRAM" search.json applications > /dev/full 2> /dev/null || code=$?
  [ "$code" = 3 ] || { echo "expected exit code 3, but got $code"; exit 1; }
fi

# README.md settles a doubt like this.
file=wei-lin-2027/teaching_v2.txt
"$PROGRAM" search.json applications --decide $file --as "Teaching statement" >> decisions.jsonl
grep -qFf decisions.jsonl "$(dirname "$0")/../README.md"
check --decisions decisions.jsonl --all
expect_text 'Filled: teaching_v2.txt as Teaching statement'
cp applications/$file seen.txt
echo >> applications/$file
check --decisions decisions.jsonl
expect_text "Changed: teaching_v2.txt isn't the file that you decided on"
grep -v 'Changed: ' out | diff report.txt -
cp seen.txt applications/$file

# A link could pass off another applicant's file, and a pipe would never end.
ln -s ../0417/doc4.txt applications/perez_ana/link.txt
mkfifo applications/perez_ana/pipe.txt
check
expect_text 'Unreadable: link.txt'
expect_text 'Unreadable: pipe.txt'
grep -v 'Unreadable: ' out | diff report.txt -

# Nor can either be decided on, or a file that a link leads to.
ln -s 0417 applications/linked
for path in perez_ana/link.txt perez_ana/pipe.txt linked/doc4.txt; do
  code=0
  "$PROGRAM" search.json applications --decide $path --ignore > out 2> /dev/null || code=$?
  [ "$code" = 2 ] && [ ! -s out ] || { echo "expected $path to be refused"; exit 1; }
done
