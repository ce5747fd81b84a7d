#!/bin/sh
# No command may replace a file that it reads. This gives each command each of its inputs as --out,
# by every name that the file has and every way that it can be read, including through a pipe.
set -eu

"$PROGRAM" simulate samples --wear 7 --bytes 64
"$PROGRAM" train samples --page-bytes 8 --out coder > report
cp samples/7.readings readings
"$PROGRAM" pack coder readings --wear 7 --out packed

failures=0

# Runs a shell command that reads the file $1 and writes to $out, with each name for that file.
# The refusal has to say $3, if that's given.
expect_refusal() {
  cp "$1" original
  for out in "$1" "./$1" soft hard; do
    ln -sf "$1" soft
    ln -f "$1" hard
    code=0
    (eval "$2") > printed 2> err || code=$?
    if [ "$code" != 2 ] || ! grep -qe "${3:-one of the inputs}" err || ! cmp -s "$1" original; then
      echo "with out=$out, exit code $code: $2"
      failures=$((failures + 1))
      cp original "$1"
    fi
  done
}

# The arguments are a command, the file that it converts, and the size of a page in that file.
check_conversion() {
  run="\"\$PROGRAM\" $1 --out \$out"
  expect_refusal coder "$run $2"
  expect_refusal coder "$run < $2"
  for input in "$2" soft hard "< $2" "- < $2" "/dev/stdin < $2" "< soft" "<> $2"; do
    expect_refusal "$2" "$run $input"
  done

  expect_refusal "$2" "{ dd bs=$3 count=1 of=skipped; $run; } < $2"

  # Any other file may be replaced, and a device can be both read and written.
  echo earlier > other
  "$PROGRAM" $1 --out other < "$2"
  "$PROGRAM" $1 "$2" | cmp - other
  "$PROGRAM" $1 "$2" --out other < other
  "$PROGRAM" $1 --out other <> "$2"
  { dd bs="$3" count=1 of=skipped; "$PROGRAM" $1 --out other; } < "$2"
  echo unread | "$PROGRAM" $1 "$2" --out other
  "$PROGRAM" $1 --out /dev/null < /dev/null
}

# A pipe hides its source, so its pages may only go where they replace nothing.
check_pipes() {
  run="\"\$PROGRAM\" $1 --out \$out"
  reason='--out already holds bytes'
  for input in "" - /dev/stdin "/dev/fd/3 3<&0 < $2"; do
    expect_refusal "$2" "cat $2 | $run $input" "$reason"
  done

  expect_refusal "$2" "cat $2 > fifo & $run fifo; code=\$?; kill \$!; wait; exit \$code" "$reason"
  expect_refusal "$2" "$run < /dev/null" "$reason"

  # A file that's named is replaced, even if standard output leads to it too.
  expect_refusal "$2" "out=$2; cat $2 | $run >> $2" "$reason"

  # Nothing is read before the refusal.
  expect_refusal "$2" "cat $2 | { $run; code=\$?; cmp - $2 && exit \$code; }" "$reason"

  # The file may only get its bytes once the command is under way, as it is after 4 MB of input.
  cp "$2" long
  while [ "$(wc -c < long)" -lt 4000000 ]; do cat long long > longer && mv longer long; done
  for before in "rm $2" ": > $2"; do
    expect_refusal "$2" "$before; { cat long; cat original > $2; cat $2; } | $run" "$reason"
  done

  # New files, empty files, devices and pipes have nothing to lose.
  "$PROGRAM" $1 "$2" > expected
  rm -f new
  : > empty
  for out in new empty /dev/fd/3 /dev/null; do
    cat "$2" | "$PROGRAM" $1 --out $out 3> by_descriptor
    [ $out = /dev/null ] || cmp $out expected 3< by_descriptor
  done

  cat fifo > piped &
  cat "$2" | "$PROGRAM" $1 --out fifo
  wait
  cmp piped expected

  # Nor is standard output ever replaced, whatever it's called and whatever it already holds.
  ln -sf /dev/stdout to_stdout
  for out in /dev/stdout /dev/fd/1 to_stdout; do
    cp expected appended
    cat "$2" | "$PROGRAM" $1 --out $out >> appended
    cat expected expected | cmp - appended
  done
}

for sample in samples/7.readings samples/7.bits; do
  expect_refusal "$sample" '"$PROGRAM" train samples --out $out'
done

check_conversion "pack coder --wear 7" readings 64
check_conversion "unpack coder" packed 10
mkfifo fifo
check_pipes "pack coder --wear 7" readings
check_pipes "unpack coder" packed
echo "$failures commands weren't refused, or changed their input"
[ "$failures" -eq 0 ]
