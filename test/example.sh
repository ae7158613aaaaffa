#!/bin/sh
# Runs the built program on the example in README.md, in both of the encodings that it reads.
set -e
example=$(dirname "$0")/../example
cp "$example"/rules.json "$example"/rulings.csv "$example"/gazette/*.txt .

# README.md has to show the report that's checked below.
sed -n '/^```text$/,/^```$/p' "$example/../README.md" | grep -v '^```' | diff "$example/report.txt" -

check() {
  code=0
  "$PROGRAM" --rules rules.json rulings.csv 2026-*.txt > report || code=$?
  test "$code" = 1
  sed 's|example/gazette/||' "$example/report.txt" | diff - report
}

check

for file in rulings.csv 2026-*.txt; do
  iconv -f UTF-8 -t ISO-8859-1 "$file" | sed 's/$/\r/' > converted
  mv converted "$file"
done
check

# A report that can't be written mustn't look like one that was.
if [ -e /dev/full ]; then
  code=0
  "$PROGRAM" --rules rules.json rulings.csv 2026-*.txt > /dev/full 2> errors || code=$?
  test "$code" = 3
fi
