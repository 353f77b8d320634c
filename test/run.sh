#!/bin/sh
# Tests the output and exit codes of the built program, $PROGRAM. It runs in an empty folder.
set -eu

# Runs a command, saves what it prints in the files out and err, and checks its exit code.
expect_exit() {
  expected_code=$1
  shift
  code=0
  "$@" > out 2> err || code=$?
  if [ "$code" != "$expected_code" ]; then
    echo "$*: expected exit code $expected_code, but got $code: $(cat err)"
    exit 1
  fi
}

expect_text() {
  grep -qF -- "$2" "$1" || { echo "expected '$2' in $1, but got: $(cat "$1")"; exit 1; }
}

mkdir book
echo '{"chapters": ["a.txt", "b.txt"]}' > book/book.json
echo 'See page {page:x}.' > book/a.txt
echo 'Here{label:x}' > book/b.txt
expect_exit 0 "$PROGRAM" work book
expect_text out 'settled: 2 chapters on 4 pages'
expect_text book/layout/book.txt 'See page 3.'

# Lost output is an error, even if it's only the verdict.
expect_exit 2 sh -c '"$PROGRAM" work book > /dev/full'
expect_exit 2 sh -c '"$PROGRAM" index book > /dev/full'

# A link in the layout folder can't turn publishing into overwriting a chapter.
ln -sf ../a.txt book/layout/book.txt
expect_exit 2 "$PROGRAM" build book
expect_text book/a.txt 'See page {page:x}.'
rm book/layout/book.txt

# A link out of the book is refused in one line, which is about the book.
mv book/b.txt elsewhere.txt
ln -s ../elsewhere.txt book/b.txt
expect_exit 2 "$PROGRAM" build book
echo "chapters: \"book/b.txt\": it's a link that leads out of the book's folder" | diff - err
rm book/b.txt

echo 'Gone' > book/b.txt
expect_exit 1 "$PROGRAM" work book
expect_text err 'has no label'

expect_exit 2 "$PROGRAM" work missing
expect_text err 'no such file or folder'

expect_exit 0 "$PROGRAM" --help
expect_text out usage
