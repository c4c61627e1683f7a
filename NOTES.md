# Notes

## Open questions
None.

## Rules that must always hold
1. My address comes back exactly, with its capitals, its parameter order and the spelling of its escapes.
2. My code has only characters of the alphabet that I chose.
3. No other division of my address is cheaper under the model.
4. An address works even if it's unlike every sample.
5. My code wastes no characters: it's no longer than its cost in bits, rounded up to a whole
   character. (The coder's own rounding may add 0.0004 bits for each piece, and for the end.)
6. The model is never larger than I asked.
7. Every model that's been saved still opens, and every code and link that's been printed still gives
   its address. A damaged model is refused, and not misread.
8. Every link that `link` prints gives back exactly my address, both by `follow` and on the page.
9. Whatever the link, the page never offers anything but a web address, and the host that it shows
   is the one that Open leads to. It never goes there by itself.
10. The page reads just the links that `follow` reads. Both take a link's code exactly as it's
    written, with no slip forgiven, so what's proved of unpacking such a code is true of both.
11. The page loads nothing from other sites, and sends the code and the address nowhere.
12. In the `typed` alphabet, my code gives the same address with any mix of these slips: small
    letters, stray spaces and tabs, O for 0, and I or L for 1.
13. Spaces and tabs around my samples never change the model.

## Other rules
- `train` ignores the samples' order, and refuses to run with none. A sample file of `-` is standard
  input. A model may be given from 12 to 65,536 bytes.
- A CR that isn't part of a line's ending stays in the sample, as when a space comes after it.
- `train` judges a sample after trimming it, and warns before it starts to learn. The warning counts
  each line of a repeated sample, and numbers the lines from 1, including those that were skipped.
- For 100 samples that share a key of 65 to 200 letters and digits, and differ only in a guest's
  number, no code takes more than 12 characters in `qr`, with a model of the default size.
- `pack` doesn't check or tidy an address, and `unpack` prints its bytes with none escaped.
- On standard input, LF or CR LF ends a line, and a byte-order mark at the start is dropped. To keep
  those in an address, give it as an operand.
- Except in `train`, an empty line is the empty address, so output lines match input lines. Its code
  may be empty, and `unpack` takes nothing but stray spaces and tabs for the empty code.
- `train`, `pack`, `explain` and `link` refuse an option that they don't know, and `follow` takes it
  for a link. `unpack` names only the first, and gives all of it, with any value after `=`. There, a
  lone `-` or a word such as `-3` is an unknown option too, unless it's wholly in the alphabet.
- `unpack` stops at the first code that it can't read, after printing the addresses before it.
  `follow` does the same with links, and `link` with addresses that aren't web addresses.
- A link is the page's address as it was given, `#`, the code in the `url` alphabet, and a check
  character: the address's CRC-32 modulo 62, counted from zero through 0-9, A-Z and a-z.
- The spaces and controls that a web address can't have are Unicode's: all of its white space, such
  as the no-break space, and U+0000 to U+001F and U+007F to U+009F. Other invisible characters, such
  as the marks that set the direction of text, are allowed after the host.
- A valid host is a name of letters, digits, `-` and `_` between dots, a full IPv4 address, or an
  IPv6 address in brackets. `127.1`, `0x7f.0.0.1`, `%61.example` and `web.1` are refused, since a
  browser would change or refuse them. What follows `xn--` isn't checked.
- A port is at most five digits and at most 65535. A colon with no digits after it is allowed.
- Neither `follow` nor the page undoes percent escapes in a link, and only the page's field ignores
  spaces around one.
- The page shows the host in small letters and without its port, and the address as it's written.
- The page takes a link that ends at its `#` for no link, and says that a model is missing or
  damaged even when there's no link.
- The page's field is read when it's sent, and not at each key, since the start of a link may pass
  for another. So it has a button of its own, even after a bad link.
