# Reviews

## 2027-01-09, second review, of 55701ce
**One bug,** which makes codes needlessly long. No address was lost. Below, `m` is
samples/wedding.model.

### Bug: training can fail to learn a long text that every sample shares
The input is one gift list's address, with a number for each guest:

    P='https://gifts.example/list?key=L4v5HttlejQ9kd9HzoKZCAd4cEZiT6NWgAj0sC908CETDszjx97MEufqW1wWWRPVwRrEVQs6OKaHpPCYOXvNTZ&guest='
    for i in $(seq 100); do echo "$P$i"; done | shortlink train - --out guests.model
    shortlink explain --model guests.model "${P}57"

**The right answer** is a code of 5 characters at most. Only the number varies, there's ample room,
and SPEC.md says that the command learns common hosts, path words and parameter names, and that
every output character counts. A model of 140 bytes that I wrote by hand, with the two halves of `P`
as its words and no rows, gives 5 characters here, and an average of 5.2 for the hundred.

**The program** gives 29 characters, and an average of 28.5. Its model has 2 words, in 216 of the
4,096 bytes allowed. The host isn't among them, and 22 characters of the key are paid for in every
code, as if they were random:

        0.0  known       https://
       14.5  character   gifts.example/list?key=
      131.2  identifier  L4v5HttlejQ9kd9HzoKZCA
        1.0  known       d4cEZiT6NWgAj0sC908CETDszjx97MEufqW1wWWRPVwRrEVQs6OKaHpPCYOXvNTZ
        0.0  known       &guest=
        6.7  number      57

It's still 29 with `--max-bytes 65536`, with 5,000 guests, or with samples/training.txt added. Of 200
random keys of 65 to 200 characters, 53 gave a code of 15 to 68 characters, while the best gave 1 or
2. All 50 keys of 5 to 25 characters gave 1. Shapes like real sites' suffer less: 20 shared albums
like Google Photos' gave 5 to 9 characters, and 20 forms like Microsoft's gave 1 to 13.

### For the owner to decide
These follow README.md or NOTES.md, but could hurt a user, and none gives a warning.

1. **A retrained model can read an old code as another address.** Train on the first 399 lines of
   samples/training.txt, and unpack the 400 samples' codes from `m`. 41 are read, all wrongly:
   `CH-Y*T.M9TUL` is `https://www.youtube.com/watch?v=3T5ILEUqIQi`, and gives `…v=5VmuIcOvK4q`. So is
   1 of their 400 links. README.md's "can only be read with the model" may be taken to promise a refusal.
2. **An address that's listed twice, once with a space after it, counts as two samples,** so its
   private part can go into the public model. Add `https://a.example/list?secret=Zq8Kd02mXw7Lp4Tn` to
   samples/training.txt in both ways, and `grep` finds the secret in the model.
3. **Samples with something around them train a poor model.** The held-out codes average 30.5
   characters, but 37 if each sample ends with a space, 47 if it's a column of a CSV file, 50 if it's
   in quotes, and 54 if it's indented.

### What was tried
- **The cheapest division,** against a separate reader of the model's file that uses true logarithms:
  211 addresses under four models, including addresses inside others and runs of 63 to 129 bytes.
  `explain` agreed on every total, and its pieces spelled the address. In a random alphabet of each
  size from 2 to 95, every code came back, kept to its alphabet, and was no longer than its cost.
- **How well training learns:** 14 sizes of model, 1 to 5,000 samples, near duplicates, escaped and
  raw text outside ASCII, `data:` addresses, and long shared text. One core gives the same model as
  four. Long runs of digits are slow: 3,000 samples with 200 binary digits each took 81 seconds.
- **The commands:** `pack` piped into `pack` and `link` into `link`, output added to the input's file,
  input that comes a few bytes at a time, closed streams, a full standard error, `train` killed or
  short of room, repeated options, and an address of 10 MB, which took 50 seconds to pack.
- **README.md's steps** in a fresh clone, through `stet release`. Its model, its `explain` and `link`
  examples and its table of averages are what the released program gives.
- **The page,** in the simulated browser: a slow or lost model, reloading, back and forward, two
  tabs, a link to a link, text pasted around a link, and an address of 40 KB. The released page names
  its script by a relative path, but it still hasn't been run in a folder or in a real browser.

## 2027-01-09, of e1c2179
**No bug found.** Below, `m` is samples/wedding.model.

### For the owner to decide
Each of these follows README.md or NOTES.md, but could hurt a user. The first four print a wrong
address, with no warning and exit code 0.

1. **A slip in the default alphabet can give another address.** The `qr` code `D2M2-JKUE971U` is
   `https://www.youtube.com/watch?v=oJDcsx0Es0C`. Typed with I for 1, it gives `…v=oJDcsx0EsE4`. Of
   85 such slips (O for 0, or I for 1), 12 gave a wrong address, and the rest were refused. In
   `typed`, all 124 gave the right one. A plain code that has lost its last character is read nearly
   half the time: `:XWX*NFAV` ends in `graceandleah`, and `:XWX*NFA` in `graceandlett`.
2. **A link that's cut short can pass its check,** since whatever character is last is taken for
   the check. `#JISrOVG-uDQwrR` is `https://www.youtube.com/watch?v=K73c_NQL8bJ`, and `#JISrOVG-uDQ`
   gives `…v=K73c_NQL6Hl`. The host is the same, so a guest has nothing to notice. 15 of 2,300 links
   that had lost one to five characters were read, as were 12 of 6,000 with one wrong character.
3. **Forgetting `--alphabet typed` isn't always caught.** `unpack --model m ESPTXFB` prints
   `https://drive.google.com/drive/folders/18.2492?usp=sharing'`, though that `typed` code is
   `https://withjoy.com/samuel-and-arjun/registry`. 12 of 460 `typed` codes were read as `qr`.
4. **An option that `unpack` doesn't know can become an address.**
   `unpack --model m --quiet PH4187DPH58TH4` prints
   `https://www.waze.com/ul?ll=51.183949-&navigate=yes&zoom=17` before the right address, so a script
   that takes the first line gets the wrong one. So do `-m`, `-q` and `-t`, with other addresses.
5. **Samples that are saved as UTF-16 train a bad model, with no warning.** samples/training.txt in
   UTF-16 gives "194 words in 4096 bytes", which looks normal. But the held-out codes then average
   130 characters, against 30.5 from UTF-8 and 86 from an empty model. With CR alone between the
   lines, they average 63. The addresses still come back exactly.

Two more gaps that are named were tried, and are already settled by the owner. `link` accepts
`https://xn--a/`, which Node's URL parser refuses. A forged model of 96 bytes turns a code of 5
characters into 6.4 MB.

### What was tried
- **Training:** 2,055 odd sets of samples (one line, raw bytes, long repeats, long shared beginnings)
  at sizes from 12 to 65,536 bytes, each followed by a round trip in a preset or a random alphabet.
  Also repeated and reordered samples, CR LF, a byte-order mark, a megabyte's line, and 90,000
  samples, which took 90 seconds here, where README.md says half a minute.
- **Files:** 600 models that were cut short or had a bit flipped, a model through a link or a pipe,
  one replaced while in use, four `train`s racing for one name, and a full output device.
- **Codes:** 12,000 odd operands, including every byte but zero, and all 460 samples in each preset
  with random mixes of its forgiven slips, as operands and as lines.
- **Links:** 8,400 made-up hosts against Node's URL parser. None that's accepted leads to another
  host, though an IPv6 address may be spelled differently.
- **The page,** in the simulated browser: 415 good, cut and made-up links under each of three models
  (12, 4,095 and 63,614 bytes), with invisible characters and bad UTF-8. It always agreed with
  `follow`. There was no real browser to try, so its layout and its being in a folder weren't seen.
- **What's called proved:** in a scratch copy, `stet prove` still passed when `pack` lowered an
  address's capitals before packing it, when `unpack` cut a code short, when Open led to another
  site, and when the page drew an image with the host in its address. The program has none of those
  slips, but README.md should be plain that the proofs don't rule them out.
