# Notes

## Open questions
- **How does a guest's device get the model?** The spec doesn't say. A code holds the whole address,
  but only the model and the alphabet that made it can read it. The model is a file that the couple
  keeps and hands out. A code doesn't name either one, since that would cost characters.
- **How small is a small model?** Taken as 4,096 bytes unless the user asks for another size, and
  never more than 65,536.
- **Should a code spend a character or two on a check?** It has none, since every character counts.
  So about 1 in 7 mistyped codes, and half of those that have lost their last character, read as
  another address with no warning. The wrong model or alphabet can do that too. A check would need
  a new format.
- **Should `unpack` insist on `--` before a code that starts with a dash?** It doesn't, since about
  1 code in 25 does. So in `url` and `ascii`, an unknown option such as `--version` may be read as
  a code, and print an address.
- **Will guests unpack codes or models from strangers?** Taken as no. A made-up code can print line
  breaks and terminal controls, and with a made-up model a short code can take hundreds of
  megabytes. Ruling those out would mean refusing some addresses, or very long ones.

## Rules that must always hold
1. My address comes back exactly, with its capitals, its parameter order and the spelling of its escapes.
2. My code has only characters of the alphabet that I chose.
3. No other division of my address is cheaper under the model.
4. An address works even if it's unlike every sample.
5. My code wastes no characters: it's no longer than its cost in bits, rounded up to a whole
   character. (The coder's own rounding may add 0.0004 bits for each piece, and for the end.)
6. The model is never larger than I asked.
7. A code that's been printed reads the same for good. A damaged model is refused, and not misread.

## Other rules
- `train` never replaces a file, since printed codes may depend on the model that's there.
- `train` skips empty lines, counts a repeated sample once, ignores the samples' order, and refuses
  to run with none. A sample file of `-` is standard input. The smallest model is 12 bytes.
- An address is any bytes, up to a terabyte. It isn't checked or tidied, and `unpack` prints it
  as it is.
- On standard input, LF or CR LF ends a line, and a byte-order mark at the start is dropped. To keep
  those in an address, give it as an operand.
- An empty line is the empty address, so output lines match input lines. Its code may be empty.
- `train`, `pack` and `explain` refuse an option that they don't know. `unpack` takes it for a code.
- Capitals matter in a code, in every alphabet.
- `unpack` stops at the first code that it can't read, after printing the addresses before it.
