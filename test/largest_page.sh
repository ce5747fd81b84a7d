#!/bin/sh
# Sends the largest page, of 2^30 cells, through pack and unpack. Only its last cell is doubtful.
set -eu

cells=$((1 << 30))
page_bytes=$((cells / 8))
table='{"low_bit":1,"boundaries":[1,2,3],"certainties":[900,100,100,900]}'

# Prints how many cells arrive with any byte but 3, which is a confident 1.
count_doubtful() {
  sizes="{\"page_bytes\":$page_bytes,\"allowance\":$((page_bytes + $1))}"
  echo "{\"sizes\":$sizes,\"stages\":[{\"wear\":0,\"table\":$table}]}" > coder.json
  rm -f packed
  { head -c $((cells - 1)) /dev/zero; printf '\001'; } | "$PROGRAM" pack coder.json --wear 0 -o packed
  [ "$(wc -c < packed)" -eq $((page_bytes + $1)) ] || return 1
  "$PROGRAM" unpack coder.json packed | tr -d '\003' | wc -c
}

# The exact layer takes 10 + 2 * 29 + 3 bits. Each step in scale saves two, so 64 bits needs scale 4.
[ "$(count_doubtful 9)" -eq 1 ]
[ "$(count_doubtful 8)" -eq 16 ]

# In log odds, a confident 1 is -18 and each of those doubtful ones is -2.
"$PROGRAM" unpack coder.json packed --wear 0 --odds-step 50 | tr -d '\356' > doubtful
head -c 16 /dev/zero | tr '\000' '\376' | cmp - doubtful
