# shortlink

shortlink packs a long web address, such as a map's or a gift list's, into a short code for a
printed invitation. The code holds the whole address, so no lookup service has to outlive the
invitation. A small web page, which you publish yourself, unpacks it on a guest's phone.

The command learns hosts, path words and parameter names from sample addresses, and saves them as a
model. With that, it finds the cheapest way to divide an address into known pieces, numbers, escapes
and identifiers, and arithmetic-codes those straight into an alphabet.

## From samples to a QR code
Run the examples in this file in order, from the top of the project.

1. **Build the command,** and put it on your PATH.

       $ stet build -o tmp/shortlink
       $ export PATH="$PWD/tmp:$PATH"

2. **Train a model** on a file of addresses like yours, one on each line. samples/training.txt will
   do for a start. **The model will be public, so don't train on secrets.**

       $ shortlink train samples/training.txt --out my.model
       the model has 240 words in 4095 bytes

3. **Build the page,** which can take a few minutes and needs Node 22.15 or later. The same page
   serves for any model, so put yours beside it as `shortlink.model`.

       $ stet release
       $ cp -R site/dist ../invitation
       $ cp my.model ../invitation/shortlink.model

4. **Publish that folder** anywhere on any site that serves plain files. Say that it's now at
   `https://ab.example/1/`. Open that, and you should be asked for a link. **Keep this address
   short:** it begins every link, so each of its characters makes the QR code denser.

5. **Make your link.** If it's no shorter than the address, you get a warning, and the address
   itself would make the smaller QR code.

       $ shortlink link --model my.model --page https://ab.example/1/ 'https://www.google.com/maps/place/Rose+Barn/@51.3811204,-2.3590123,17z'
       https://ab.example/1/#kN1j9WIla3OttlZRiMBbWqqcG

6. **Give the link to any QR code maker,** exactly as it is, capitals and all. Scan it with a phone
   before you print. The page shows the host, the whole address and an Open button.

7. **Keep the model.** With it, you can read the link even after the page has gone.

       $ shortlink follow --model my.model 'https://ab.example/1/#kN1j9WIla3OttlZRiMBbWqqcG'
       https://www.google.com/maps/place/Rose+Barn/@51.3811204,-2.3590123,17z

## Codes without a page
`pack` prints a plain code for an address, and `unpack` gives the address back. `explain` shows how
an address is divided, and how many bits each piece costs.

    $ shortlink pack --model my.model 'https://www.amazon.com/wedding/registry/2XK7Q9ZL4MB1T'
    PH4187DPH58TH4
    $ shortlink unpack --model my.model 'PH4187DPH58TH4'
    https://www.amazon.com/wedding/registry/2XK7Q9ZL4MB1T
    $ shortlink explain --model my.model 'https://www.google.com/maps/place/Rose+Barn/@51.3811204,-2.3590123,17z'
        2.8  known       https://www.google.com/maps/place/
       55.8  character   Rose+Barn/@
       30.1  number      51.3811204
        1.1  character   ,-
       29.1  number      2.3590123
        2.2  known       ,17
       14.9  character   z
        4.7  end
      140.8  bits in all
    26 characters: V*G*WYQI644BVGHZOAKSR3.AM8

### Alphabets
| `--alphabet` | Characters | For | Average code |
|-|-|-|-|
| `qr` (the default) | 44: digits, capitals and `$%*+-./:` | a QR code's alphanumeric mode | 30.5 |
| `url` | 64: digits, letters, `-` and `_` | a part of another address | 27.8 |
| `typed` | 32: digits, and capitals but I, L, O and U | typing by hand | 33.3 |
| `digits` | 10 | a QR code's numeric mode | 49.9 |
| `ascii` | 94: printable ASCII but the space | the fewest characters | 25.5 |

`--characters ACGT` gives an alphabet of your own, of 2 to 95 printable ASCII characters.

The averages are for samples/held-out.txt, whose addresses average 99 characters, under the model
that's trained above. samples/wedding.model is a copy of that model. All the samples are invented,
in the shapes that map and gift list sites use, and real addresses vary more. So train on real ones
if you can. Under the same model, 500 real addresses from unrelated sites went from an average of 49
characters to 43 in `qr`.

### Typing a code
`unpack` forgives three kinds of slip, in any mix, with no option and no warning:
- You may type a small ASCII letter for its capital, or a capital for its small letter.
- You may put spaces and tabs before, inside or after the code. It's still one line or one operand,
  so put it in quotes.
- You may type O for 0, and I or L for 1, whether small or capital.

This code has the first two:

    $ shortlink unpack --model my.model --alphabet typed 'jeve xvqw x3yy yvd4'
    https://www.amazon.com/wedding/registry/2XK7Q9ZL4MB1T

**A character that's in the alphabet always stands for itself,** so choose `typed` for a code that
people will copy by hand. Any other letter is taken for its other case if the alphabet has that, and
only then for a digit.

| Alphabet | Spaces and tabs | The wrong case | O for 0, and I or L for 1 |
|-|-|-|-|
| `typed` | forgiven | forgiven | forgiven |
| `digits` | forgiven | it has no letters | forgiven |
| `qr` | forgiven | forgiven | read as letters |
| `url`, `ascii` | forgiven | read as typed | read as letters |

The same goes for `--characters`, so if your alphabet has a space, every space is part of the code.
Any other character is refused, with its position in what you typed. `follow` and the page forgive
none of these slips in a link's code.

## When you may get a wrong address
A code doesn't say which model and alphabet made it, and you need both to get your address back.
**Each of these may give a wrong address, with no warning:**
- **You use another model,** for a code or a link, even one that was trained on nearly the same
  samples. One trained on the first 399 samples read 41 of the 400 samples' codes from the model
  above, all wrongly. **So never replace a published `shortlink.model`.** Give a new model another
  copy of the page, in a new folder such as `https://ab.example/2/`.
- **You use another alphabet,** so note which one you chose. The `typed` code `ESPTXFB` holds a gift
  list's address, but in `qr` it gives a Google Drive address.
- **A plain code is cut short or mistyped.** It spends no characters on a checksum. In a trial,
  `unpack` refused 87% of codes with one wrong character, and 59% of those that had lost their last.
  The rest read as some other address.
- **A link is cut short or mistyped.** Its last character is a check, but in a trial, 5 of 6,000
  links with one wrong character were still read. `#JISrOVG-uDQwrR` is a link to one video, and the
  cut link `#JISrOVG-uDQ` gives another.

## Links and the page
A link holds only a web address: `http://` or `https://`, a valid ASCII host with no user name,
perhaps a port, and any path, query and fragment, in UTF-8 with no space, backslash or control
character. The page's address has to be one too, with no `#`.

The page stores no addresses, so any copy of it with the same model will do, and a guest can paste a
link into it. It needs Safari 17, Chrome 114 or Firefox 125. Anyone can make up a link that passes
the check, which is why the page shows the host and waits.

## Samples and models
`train` reads one sample from each line. It ignores spaces and tabs at both ends of a line, skips a
line that has nothing else, and counts a repeated sample once. The other commands keep an address's
spaces and tabs.

**Text that two or more samples share can go into the model, even if it's a secret.** That includes
a long key that every guest's address has, which is what makes those codes short. Two spellings of
one address count as two samples, such as with `http` and `https`, or with and without a last `/`,
unless they differ only in the spaces and tabs at their ends.

Samples in the wrong form make a poor model, as when they're in quotes, in UTF-16 or have CR alone
between them. So if any sample isn't a web address, by the rule for links above, `train` prints one
warning, with how many lines have such a sample and which is the first. It still learns from them,
and saves the model. **A line that happens to be a web address gets no warning,** such as one with
more columns after a comma.

A model takes at most 4,096 bytes, or what you give as `--max-bytes`. Printed codes may depend on a
model that's already there, so `--out` has to name a new file. A forged model can make a short code
use a great deal of memory, so only use a model that you trust.

On a machine with four cores, training takes half a second on 400 samples, and about a minute and a
half on 90,000. Packing an address takes about 50 microseconds.

## Operands and exit codes
With no operands, `pack`, `unpack`, `link` and `follow` read lines from standard input. The exit
code is 1 for a code or a link that can't be read, and 2 for any other mistake.

Put `--` before an address or a code that starts with a dash. Before any `--`, `unpack` takes such
an operand for a code only if every one of its characters is in the alphabet, with no slip forgiven.
Otherwise it names the unknown option, and prints no address. **An unknown option that's spelled
wholly in the alphabet is still taken for a code,** and may give an address, as `-Q` does in `qr`.
In `url` and `ascii`, that's most options.

## What's proved, checked and tested
**These rules are proved,** for every model, every alphabet and every address of up to a terabyte,
whatever its bytes:
- Packing gives a code, and unpacking that with the same model and alphabet gives exactly the
  address.
- In the `typed` alphabet, it still does if the code has any mix of the slips above.
- The code has only characters of the alphabet. Each command uses the alphabet that its options
  name.
- No other way to divide the address into the model's pieces costs less than the one that's packed.
  A piece's cost is the bits that it takes in the code, counted in 65,536ths of a bit.
- The code is no longer than its exact cost in bits, rounded up to a whole character, if 0.0004 bits
  are allowed for each piece and for the end.
- Unpacking works however the address was divided, so a change to the search can't spoil a printed
  code.
- Any code, link or model's file is either read or refused, without a panic or an endless loop. A
  mistyped one may still be read, as described above.
- A model whose checksum is wrong is refused, and one that's accepted works.
- Only `train` writes a file. It never replaces one, and writes no more bytes than you asked.
- No sample that `train` learns from is empty, or has a space or a tab at either end.
- A link that's been made gives back exactly its address, and so does the part after its `#` alone.
  That part has only letters, digits, `-` and `_`.
- A link is only read if it holds a web address and its check matches. Its code is taken exactly as
  it's written, so one with a space in it is refused.
- The host that's found in a web address is all that stands between the scheme and the port or path,
  in small letters. It has no user name, escape or character outside ASCII.
- The page's function for reading a link accepts the same links as `follow`, and finds the same
  address in each.
- The page's own code requests only the model, with no headers or body, and never leaves the page.

**The proofs cover the functions that do the work, and not what goes into or comes out of them.** So
it's only tested that each command hands them just what you gave it and prints their answer, and
that the page shows the host that was found and points Open at that address. Nor do the proofs cover
a request made by something that the page draws, such as an image. It draws no such thing today.

The proofs are about the source, so the page's JavaScript is only tested, and Stet's pages are still
experimental. The proofs also assume that the standard library does what it says, and that the
program doesn't run out of memory or stack (it recurses up to 64 calls deep).

The main claims are on `pack` and `unpack` in src/codec.stet, in src/slips.stet, src/links.stet and
src/web_address.stet, on the commands in src/main.stet, and in site/src/app.stet. `stet prove
--list-claims` lists them all.

**Training is checked as it runs.** What it learns has to name only pieces and contexts that exist,
and its words have to fit. Training isn't proved to finish, or not to panic. If it panics, nothing
is saved.

**These rules are only tested:**
- Printed codes still read the same. The proofs would hold for another format too, so
  src/format.tests pins this one: 189 codes, the built-in pieces, each byte's context, the odds and
  the coder's digits.
- Each preset has the characters in the table above.
- Alphabets other than `typed` forgive the slips that are listed for them, and a character that
  isn't forgiven is refused at its position.
- A cost is within 2 of those 65,536ths of the true logarithm, for each symbol or open slot. So a
  division that's cheaper by less than the rounding may lose.
- Damage changes a model's checksum, and a model reads back as it was written.
- The odds are the ones that the model's file gives. The proofs hold for any odds.
- Spaces and tabs around the samples don't change the model, and a repeat counts once.
- Training shortens codes and learns a long text that the samples share, and a model is saved whole
  or not at all.
- The rest of the command line works as described: options, lines, what's printed, warnings,
  `explain` and exit codes.
- No web address is refused, a link's check is the CRC-32 modulo 62, and just what's up to a link's
  first `#` is ignored.
- The page loads the model, takes the link from its address or its field, and shows what it should.
  Those tests run in a simulated browser, at the top of a site, so they don't cover its layout or
  its being in a folder.

## The code
| In src/ | Job |
|-|-|
| patterns, builtins, lexicon | the pieces, and the contexts that predict them |
| model, cost, model_file | each piece's odds in each context, and the file that holds them |
| division | the cheapest division |
| coder, alphabet, codec | arithmetic coding in any base, and packing and unpacking |
| slips | unpacking a code that's been typed by hand |
| samples | trimming the samples, and finding those that aren't web addresses |
| repeats, survey, vocabulary, fitting, training | learning words and odds within a size |
| web_address, links | what a link may hold, and making and reading one |
| main, explanation | the commands |
| exact_codec, exact_coder, code_length, numerals, proofs/ | what the claims mean, and their lemmas; none of it is built |

site/ is the page. It's built from the modules on package.stet's `shared` lines too.

A module's tests are in the .tests file beside it, and src/fixtures.tests has what several of them
share. src/main.tests tries each command on a simulated machine, and the scripts in test/ try the
built program. `stet prove` proves the claims, and `stet test --scripts` runs all the tests.
