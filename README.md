# shortlink

Packs a web address into a short printable code that holds the whole address, so no lookup service
has to outlive the invitation. It learns hosts, path words and parameter names from sample
addresses, finds the cheapest way to divide an address into known pieces, numbers, escapes and
identifiers, and arithmetic-codes those straight into the alphabet that you choose.

Build it with `stet build -o tmp/shortlink`, and put it on your PATH. Then:

    $ shortlink train samples/training.txt --out my.model
    the model has 240 words in 4095 bytes
    $ shortlink pack --model my.model 'https://www.amazon.com/wedding/registry/2XK7Q9ZL4MB1T'
    PH4187DPH58TH4
    $ shortlink unpack --model my.model 'PH4187DPH58TH4'
    https://www.amazon.com/wedding/registry/2XK7Q9ZL4MB1T
    $ shortlink explain --model my.model 'https://www.google.com/maps/place/Rose+Barn/@51.3811204,-2.3590123,17z'
        2.8  known       https://www.google.com/maps/place/
       55.8  character   Rose+Barn/@
       30.1  number      51.3811204
        1.1  character   ,-
       29.1  number      2.3590123
        2.2  known       ,17
       14.9  character   z
        4.7  end
      140.8  bits in all
    26 characters: V*G*WYQI644BVGHZOAKSR3.AM8

**Keep the model.** A code can only be read with the model and the alphabet that made it. A model
takes at most 4,096 bytes, or what you give as `--max-bytes`. It has text that two or more samples
share, so don't train on secrets. samples/wedding.model is the one that's trained above.

With no operands, `pack` and `unpack` read lines from standard input. Put `--` before a code that
starts with a dash. The exit code is 1 for a code that can't be read, and 2 for any other mistake.

## Alphabets
| `--alphabet` | Characters | For | Average code |
|-|-|-|-|
| `qr` (the default) | 44: digits, capitals and `$%*+-./:` | a QR code's alphanumeric mode | 30.5 |
| `url` | 64: digits, letters, `-` and `_` | a part of another address | 27.8 |
| `typed` | 32: digits, and capitals but I, L, O and U | typing by hand | 33.3 |
| `digits` | 10 | a QR code's numeric mode | 49.9 |
| `ascii` | 94: printable ASCII but the space | the fewest characters | 25.5 |

`--characters ACGT` gives an alphabet of your own, of 2 to 95 printable ASCII characters.

The averages are for samples/held-out.txt, whose addresses average 99 characters. All the samples
are invented, in the shapes that map and gift list sites use, and real addresses vary more. So train
on real ones if you can. Under the same model, 500 real addresses from unrelated sites went from an
average of 49 characters to 43 in `qr`.

No characters are spent on a checksum. In a trial, `unpack` refused 87% of codes with one wrong
character, and 59% of those that had lost their last. The rest read as some other address.

Packing an address takes about 30 microseconds. Training takes half a second on 400 samples, and
half a minute on 90,000.

## What's proved, checked and tested
Proved, for every call that returns:
- A code has only characters of the chosen alphabet.
- Of all the ways to divide an address into the pieces that the model offers for it, the search
  returns one that costs least. Costs are counted in 65,536ths of a bit.
- Training's result, written as a file, is no larger than you asked.

Checked on every call: `pack` unpacks each code, and panics unless it gets exactly the address back.

Only tested:
- That `pack` never does panic, whatever the bytes, the model and the alphabet.
- That the model offers every piece that matches, at its true cost. This is compared with a plain search.
- That a code is no longer than its cost in bits calls for.
- That training shortens codes, that a damaged model is refused, that earlier codes still read the
  same, and the command line itself.

## The code
| In src/ | Job |
|-|-|
| patterns, builtins, lexicon | the pieces, and the contexts that predict them |
| model, cost, model_file | each piece's odds in each context, and the file that holds them |
| division | the cheapest division |
| coder, alphabet, codec | arithmetic coding in any base, and packing and unpacking |
| repeats, survey, vocabulary, fitting, training | learning words and odds within a size |
| main, explanation | the commands |
