#!/bin/sh
# Trains the built program on the samples, and packs addresses that it hasn't seen.
set -eu
samples=$(dirname "$0")/../samples

"$PROGRAM" train "$samples/training.txt" --out model
test "$(wc -c < model)" -le 4096

for alphabet in qr url typed digits ascii; do
  "$PROGRAM" pack --model model --alphabet $alphabet < "$samples/held-out.txt" > $alphabet.codes
  "$PROGRAM" unpack --model model --alphabet $alphabet < $alphabet.codes > back
  cmp back "$samples/held-out.txt"
done

# An operand may have any bytes, including a line break and some that aren't UTF-8.
odd=$(printf 'a\377\376\r\n\033b')
code=$("$PROGRAM" pack --model model "$odd")
test "$("$PROGRAM" unpack --model model -- "$code")" = "$odd"

# Every character counts, so training mustn't get worse. It gives about 30.5 for each address.
test "$(tr -d '\n' < qr.codes | wc -c)" -le 1828

# A long key that every guest's address has takes no room in their codes.
for size in 65 100 128 129 200; do
  awk -v size=$size 'BEGIN {
    srand(size)
    characters = "0123456789ABCDEFGHIJKLMNOPQRSTUVWXYZabcdefghijklmnopqrstuvwxyz"
    for (i = 0; i < size; i++) key = key substr(characters, 1 + int(rand() * 62), 1)
    for (guest = 1; guest <= 100; guest++) print "https://gifts.example/list?key=" key "&guest=" guest
  }' > guests
  "$PROGRAM" train guests --out $size.model
  "$PROGRAM" pack --model $size.model < guests > codes
  awk 'length > 12 { exit 1 }' codes
done

# A link holds only UTF-8, and so does its page's address.
refuses_to_link() {
  code=0
  "$PROGRAM" link --model model "$@" > links 2> error || code=$?
  test $code = 2
  test ! -s links
}

refuses_to_link --page https://w.example/ "$(printf 'https://a.example/\377')"
refuses_to_link --page "$(printf 'https://w.example/\377')" https://a.example/
