#!/bin/sh
# No command may replace a file that it reads. This gives each command each of its inputs as --out,
# by every name that the file has and every way that it can be read, including through a pipe.
set -eu

"$PROGRAM" simulate samples --wear 7 --bytes 64
"$PROGRAM" train samples --page-bytes 8 --out coder > report
cp samples/7.readings readings
"$PROGRAM" pack coder readings --wear 7 --out packed

failures=0

# Runs a shell line that reads the protected file and writes to $out, with each name for that file.
# It has to be refused with the message, and leave the file as it was.
expect_refusal() {
  protected=$1 shell_line=$2 message=${3:-one of the inputs}
  cp "$protected" original
  for out in "$protected" "./$protected" soft hard; do
    ln -sf "$protected" soft
    ln -f "$protected" hard
    code=0
    (eval "$shell_line") > printed 2> err || code=$?
    if [ "$code" != 2 ] || ! grep -qe "$message" err || ! cmp -s "$protected" original; then
      echo "with out=$out, exit code $code: $shell_line"
      failures=$((failures + 1))
      cp original "$protected"
    fi
  done
}

# Tries a command on a file of pages, which it reads directly or redirected.
check_conversion() {
  command=$1 pages=$2 page_size=$3
  run="\"\$PROGRAM\" $command --out \$out"
  expect_refusal coder "$run $pages"
  expect_refusal coder "$run < $pages"
  for input in "$pages" soft hard "< $pages" "- < $pages" "/dev/stdin < $pages" \
    "< soft" "<> $pages"; do
    expect_refusal "$pages" "$run $input"
  done

  expect_refusal "$pages" "{ dd bs=$page_size count=1 of=skipped; $run; } < $pages"

  # Any other file may be replaced, and a device can be both read and written.
  echo earlier > other
  "$PROGRAM" $command --out other < "$pages"
  "$PROGRAM" $command "$pages" | cmp - other
  "$PROGRAM" $command "$pages" --out other < other
  "$PROGRAM" $command --out other <> "$pages"
  { dd bs="$page_size" count=1 of=skipped; "$PROGRAM" $command --out other; } < "$pages"
  echo unread | "$PROGRAM" $command "$pages" --out other
  "$PROGRAM" $command --out /dev/null < /dev/null
}

# A pipe hides its source, so its pages may only go where they replace nothing.
check_pipes() {
  command=$1 pages=$2
  run="\"\$PROGRAM\" $command --out \$out"
  reason='--out already holds bytes'
  for input in "" - /dev/stdin "/dev/fd/3 3<&0 < $pages"; do
    expect_refusal "$pages" "cat $pages | $run $input" "$reason"
  done

  expect_refusal "$pages" \
    "cat $pages > fifo & $run fifo; code=\$?; kill \$!; wait; exit \$code" "$reason"
  expect_refusal "$pages" "$run < /dev/null" "$reason"

  # A file that's named is replaced, even if standard output leads to it too.
  expect_refusal "$pages" "out=$pages; cat $pages | $run >> $pages" "$reason"

  # Nothing is read before the refusal.
  expect_refusal "$pages" "cat $pages | { $run; code=\$?; cmp - $pages && exit \$code; }" "$reason"

  # The file may only get its bytes once the command is under way, as it is after 4 MB of input.
  cp "$pages" long
  while [ "$(wc -c < long)" -lt 4000000 ]; do cat long long > longer && mv longer long; done
  for before in "rm $pages" ": > $pages"; do
    expect_refusal "$pages" \
      "$before; { cat long; cat original > $pages; cat $pages; } | $run" "$reason"
  done

  # New files, empty files, devices and pipes have nothing to lose.
  "$PROGRAM" $command "$pages" > expected
  rm -f new
  : > empty
  for out in new empty /dev/fd/3 /dev/null; do
    cat "$pages" | "$PROGRAM" $command --out $out 3> by_descriptor
    [ $out = /dev/null ] || cmp $out expected 3< by_descriptor
  done

  cat fifo > piped &
  cat "$pages" | "$PROGRAM" $command --out fifo
  wait
  cmp piped expected

  # Nor is standard output ever replaced, whatever it's called and whatever it already holds.
  ln -sf /dev/stdout to_stdout
  for out in /dev/stdout /dev/fd/1 to_stdout; do
    cp expected appended
    cat "$pages" | "$PROGRAM" $command --out $out >> appended
    cat expected expected | cmp - appended
  done
}

for sample in samples/7.readings samples/7.bits; do
  expect_refusal "$sample" '"$PROGRAM" train samples --out $out'
done

check_conversion "pack coder --wear 7" readings 64
check_conversion "unpack coder" packed 10
mkfifo fifo
check_pipes "pack coder --wear 7" readings
check_pipes "unpack coder" packed
echo "$failures commands weren't refused, or changed their input"
[ "$failures" -eq 0 ]
