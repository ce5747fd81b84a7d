#!/bin/sh
# No command may replace a file that it reads. This gives each command each of its inputs as --out,
# by every name that the file has and every way that it can be read.
set -eu

"$PROGRAM" simulate samples --wear 7 --bytes 64
"$PROGRAM" train samples --page-bytes 8 --out coder > report
cp samples/7.readings readings
"$PROGRAM" pack coder readings --wear 7 --out packed

failures=0

# Runs a shell command that reads the file $1 and writes to $out, with each name for that file.
expect_refusal() {
  cp "$1" original
  for out in "$1" "./$1" soft hard; do
    ln -sf "$1" soft
    ln -f "$1" hard
    code=0
    (eval "$2") > printed 2> err || code=$?
    if [ "$code" != 2 ] || ! grep -q 'one of the inputs' err || ! cmp -s "$1" original; then
      echo "with out=$out, exit code $code: $2"
      failures=$((failures + 1))
      cp original "$1"
    fi
  done
}

# The arguments are a command, the file that it converts, and the size of a page in that file.
check_conversion() {
  run="\"\$PROGRAM\" $1 --out \$out"
  expect_refusal coder "$run $2"
  expect_refusal coder "$run < $2"
  for input in "$2" soft hard "< $2" "- < $2" "/dev/stdin < $2" "< soft" "<> $2"; do
    expect_refusal "$2" "$run $input"
  done

  expect_refusal "$2" "{ dd bs=$3 count=1 of=skipped; $run; } < $2"

  # Any other file may be replaced, and a device can be both read and written.
  echo earlier > other
  "$PROGRAM" $1 --out other < "$2"
  "$PROGRAM" $1 "$2" | cmp - other
  "$PROGRAM" $1 "$2" --out other < other
  "$PROGRAM" $1 --out /dev/null < /dev/null
}

for sample in samples/7.readings samples/7.bits; do
  expect_refusal "$sample" '"$PROGRAM" train samples --out $out'
done

check_conversion "pack coder --wear 7" readings 64
check_conversion "unpack coder" packed 10
echo "$failures commands weren't refused, or changed their input"
[ "$failures" -eq 0 ]
