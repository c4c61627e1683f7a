# shortlink

Packs a web address into a short printable code that holds the whole address, so no lookup service
has to outlive the invitation. It learns hosts, path words and parameter names from sample
addresses, finds the cheapest way to divide an address into known pieces, numbers, escapes and
identifiers, and arithmetic-codes those straight into the alphabet that you choose.

Build it with `stet build -o tmp/shortlink`, and put it on your PATH. Then:

    $ shortlink train samples/training.txt --out my.model
    the model has 240 words in 4095 bytes
    $ shortlink pack --model my.model 'https://www.amazon.com/wedding/registry/2XK7Q9ZL4MB1T'
    PH4187DPH58TH4
    $ shortlink unpack --model my.model 'PH4187DPH58TH4'
    https://www.amazon.com/wedding/registry/2XK7Q9ZL4MB1T
    $ shortlink explain --model my.model 'https://www.google.com/maps/place/Rose+Barn/@51.3811204,-2.3590123,17z'
        2.8  known       https://www.google.com/maps/place/
       55.8  character   Rose+Barn/@
       30.1  number      51.3811204
        1.1  character   ,-
       29.1  number      2.3590123
        2.2  known       ,17
       14.9  character   z
        4.7  end
      140.8  bits in all
    26 characters: V*G*WYQI644BVGHZOAKSR3.AM8

**Keep the model.** A code can only be read with the model and the alphabet that made it. A model
takes at most 4,096 bytes, or what you give as `--max-bytes`. It has text that two or more samples
share, so don't train on secrets. samples/wedding.model is the one that's trained above.

With no operands, `pack` and `unpack` read lines from standard input. Put `--` before an address or
a code that starts with a dash. The exit code is 1 for a code that can't be read, and 2 for any
other mistake.

## Alphabets
| `--alphabet` | Characters | For | Average code |
|-|-|-|-|
| `qr` (the default) | 44: digits, capitals and `$%*+-./:` | a QR code's alphanumeric mode | 30.5 |
| `url` | 64: digits, letters, `-` and `_` | a part of another address | 27.8 |
| `typed` | 32: digits, and capitals but I, L, O and U | typing by hand | 33.3 |
| `digits` | 10 | a QR code's numeric mode | 49.9 |
| `ascii` | 94: printable ASCII but the space | the fewest characters | 25.5 |

`--characters ACGT` gives an alphabet of your own, of 2 to 95 printable ASCII characters.

The averages are for samples/held-out.txt, whose addresses average 99 characters. All the samples
are invented, in the shapes that map and gift list sites use, and real addresses vary more. So train
on real ones if you can. Under the same model, 500 real addresses from unrelated sites went from an
average of 49 characters to 43 in `qr`.

No characters are spent on a checksum. In a trial, `unpack` refused 87% of codes with one wrong
character, and 59% of those that had lost their last. The rest read as some other address.

Packing an address takes about 30 microseconds. Training takes half a second on 400 samples, and
half a minute on 90,000.

## What's proved, checked and tested
**Proved,** for every model, every alphabet and every address of up to a terabyte, whatever its bytes:
- Packing gives a code, and unpacking that with the same model and alphabet gives exactly the address.
- The code has only characters of the alphabet. Each command uses the alphabet that its options name.
- The code is that of a cheapest division. No other way to cut the address into matching pieces
  costs less. Costs come from the odds that the code is written with, in 65,536ths of a bit.
- The code is no longer than its exact cost in bits, rounded up to a whole character, if 0.0004 bits
  are allowed for each piece and for the end.
- `unpack` reads the code of any division, so a change to the search can't spoil a printed code.
- Any other code is read or refused, without a panic or an endless loop.
- So is any model's file. One whose checksum is wrong is refused, and one that's accepted works.
- Only `train` writes a file. It never replaces one, and writes no more bytes than you asked.

The main claims are on `pack` and `unpack` in src/codec.stet, and on the commands in src/main.stet.
`stet prove --list-claims` lists them all. The proofs stop at reading the command line and the
input, and at printing. They assume that the standard library does what it says, and that memory
doesn't run out, or the stack, on which the matcher goes up to 64 calls deep. A forged model can
make a short code use a great deal of memory, so only use a model that you trust.

**Checked as it runs:** that what training learns names only pieces and contexts that exist, and
that its words fit. Training isn't proved to finish, or not to panic. If it panics, nothing is
saved.

**Only tested:**
- That printed codes still read the same. The proofs would hold for another format too, so
  src/format.tests pins this one: 189 codes, the built-in pieces, each byte's context, the odds and
  the coder's digits.
- That each preset has the characters in the table above.
- That a cost is within 2 of those 65,536ths of the true logarithm, for each symbol or open slot.
  So a division that's cheaper by less than the rounding may lose.
- That damage changes a model's checksum, and that a model reads back as it was written.
- That the odds are the ones that the model's file gives. The proofs hold for any odds.
- That training shortens codes, and that a model is saved whole or not at all.
- The rest of the command line: options, lines, what's printed, `explain` and exit codes.

## The code
| In src/ | Job |
|-|-|
| patterns, builtins, lexicon | the pieces, and the contexts that predict them |
| model, cost, model_file | each piece's odds in each context, and the file that holds them |
| division | the cheapest division |
| coder, alphabet, codec | arithmetic coding in any base, and packing and unpacking |
| repeats, survey, vocabulary, fitting, training | learning words and odds within a size |
| main, explanation | the commands |
| exact_codec, exact_coder, code_length, numerals, proofs/ | what the claims mean, and their lemmas; none of it is built |
