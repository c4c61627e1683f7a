#!/bin/sh
# Runs the built program on many samples, the largest model, and very long addresses.
set -eu
export LC_ALL=C
samples=$(dirname "$0")/../samples

round_trip() {
  "$PROGRAM" pack --model model < "$1" > codes
  "$PROGRAM" unpack --model model < codes > back
  cmp back "$1"
}

# 6,000 samples, with enough recurring words to fill the largest model.
awk 'BEGIN { srand(1) } {
  for (copy = 0; copy < 5; copy++) {
    word = ""
    for (i = 0; i < 30; i++) word = word sprintf("%c", 97 + int(rand() * 26))
    for (use = 0; use < 3; use++) print $0 "&" word "=" int(rand() * 100000)
  }
}' "$samples/training.txt" > many
"$PROGRAM" train many --out model --max-bytes 65536
test "$(wc -c < model)" -gt 50000
test "$(wc -c < model)" -le 65536
round_trip many

# Digits are the slowest input, since nearly every kind of identifier matches them.
awk 'BEGIN { srand(2); for (i = 0; i < 200000; i++) printf "%d", int(rand() * 10); print "" }' > digits
round_trip digits

# A megabyte of noise, with no line breaks.
awk 'BEGIN { srand(3); for (i = 0; i < 1000000; i++) printf "%c", 14 + int(rand() * 242); print "" }' > noise
round_trip noise

# Its code still reads when it's typed with every kind of slip.
tab=$(printf '\t')
"$PROGRAM" pack --model model --alphabet typed < noise | tr 'A-Z01' 'a-zOl' | sed "s/..../& $tab/g" > typed
"$PROGRAM" unpack --model model --alphabet typed < typed > back
cmp back noise

# A long code that nobody packed is refused.
code=0
"$PROGRAM" unpack --model model --alphabet digits < digits > back 2> error || code=$?
test $code = 1
test ! -s back

# Links, for all those samples and for a megabyte's address.
{ cat many; printf 'https://a.example/'; tr -cd 'a-zA-Z0-9#%/?' < noise | sed 's/.*/&&&&/'; echo; } > web
"$PROGRAM" link --model model --page https://w.example/ < web > links 2> warnings
"$PROGRAM" follow --model model < links > back
cmp back web

# A long link that nobody made is refused too.
code=0
"$PROGRAM" follow --model model < digits > back 2> error || code=$?
test $code = 1
test ! -s back
