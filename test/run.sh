#!/bin/sh
# Trains the built program on the samples, and packs addresses that it hasn't seen.
set -eu
samples=$(dirname "$0")/../samples

"$PROGRAM" train "$samples/training.txt" --out model
test "$(wc -c < model)" -le 4096

for alphabet in qr url typed digits ascii; do
  "$PROGRAM" pack --model model --alphabet $alphabet < "$samples/held-out.txt" > $alphabet.codes
  "$PROGRAM" unpack --model model --alphabet $alphabet < $alphabet.codes > back
  cmp back "$samples/held-out.txt"
done

# An operand may have any bytes, including a line break and some that aren't UTF-8.
odd=$(printf 'a\377\376\r\n\033b')
code=$("$PROGRAM" pack --model model "$odd")
test "$("$PROGRAM" unpack --model model -- "$code")" = "$odd"

# Every character counts, so training mustn't get worse. It gives about 30.5 for each address.
test "$(tr -d '\n' < qr.codes | wc -c)" -le $((31 * 60))
