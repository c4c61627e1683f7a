# Reviews

## 2027-01-09, of e1c2179
**No bug found.** Below, `m` is samples/wedding.model.

### For the owner to decide
Each of these follows README.md or NOTES.md, but could hurt a user. The first four print a wrong
address, with no warning and exit code 0.

1. **A slip in the default alphabet can give another address.** The `qr` code `D2M2-JKUE971U` is
   `https://www.youtube.com/watch?v=oJDcsx0Es0C`. Typed with I for 1, it gives `…v=oJDcsx0EsE4`. Of
   85 such slips (O for 0, or I for 1), 12 gave a wrong address, and the rest were refused. In
   `typed`, all 124 gave the right one. A plain code that has lost its last character is read nearly
   half the time: `:XWX*NFAV` ends in `graceandleah`, and `:XWX*NFA` in `graceandlett`.
2. **A link that's cut short can pass its check,** since whatever character is last is taken for
   the check. `#JISrOVG-uDQwrR` is `https://www.youtube.com/watch?v=K73c_NQL8bJ`, and `#JISrOVG-uDQ`
   gives `…v=K73c_NQL6Hl`. The host is the same, so a guest has nothing to notice. 15 of 2,300 links
   that had lost one to five characters were read, as were 12 of 6,000 with one wrong character.
3. **Forgetting `--alphabet typed` isn't always caught.** `unpack --model m ESPTXFB` prints
   `https://drive.google.com/drive/folders/18.2492?usp=sharing'`, though that `typed` code is
   `https://withjoy.com/samuel-and-arjun/registry`. 12 of 460 `typed` codes were read as `qr`.
4. **An option that `unpack` doesn't know can become an address.**
   `unpack --model m --quiet PH4187DPH58TH4` prints
   `https://www.waze.com/ul?ll=51.183949-&navigate=yes&zoom=17` before the right address, so a script
   that takes the first line gets the wrong one. So do `-m`, `-q` and `-t`, with other addresses.
5. **Samples that are saved as UTF-16 train a bad model, with no warning.** samples/training.txt in
   UTF-16 gives "194 words in 4096 bytes", which looks normal. But the held-out codes then average
   130 characters, against 30.5 from UTF-8 and 86 from an empty model. With CR alone between the
   lines, they average 63. The addresses still come back exactly.

Two more gaps that are named were tried, and are already settled by the owner. `link` accepts
`https://xn--a/`, which Node's URL parser refuses. A forged model of 96 bytes turns a code of 5
characters into 6.4 MB.

### What was tried
- **Training:** 2,055 odd sets of samples (one line, raw bytes, long repeats, long shared beginnings)
  at sizes from 12 to 65,536 bytes, each followed by a round trip in a preset or a random alphabet.
  Also repeated and reordered samples, CR LF, a byte-order mark, a megabyte's line, and 90,000
  samples, which took 90 seconds here, where README.md says half a minute.
- **Files:** 600 models that were cut short or had a bit flipped, a model through a link or a pipe,
  one replaced while in use, four `train`s racing for one name, and a full output device.
- **Codes:** 12,000 odd operands, including every byte but zero, and all 460 samples in each preset
  with random mixes of its forgiven slips, as operands and as lines.
- **Links:** 8,400 made-up hosts against Node's URL parser. None that's accepted leads to another
  host, though an IPv6 address may be spelled differently.
- **The page,** in the simulated browser: 415 good, cut and made-up links under each of three models
  (12, 4,095 and 63,614 bytes), with invisible characters and bad UTF-8. It always agreed with
  `follow`. There was no real browser to try, so its layout and its being in a folder weren't seen.
- **What's called proved:** in a scratch copy, `stet prove` still passed when `pack` lowered an
  address's capitals before packing it, when `unpack` cut a code short, when Open led to another
  site, and when the page drew an image with the host in its address. The program has none of those
  slips, but README.md should be plain that the proofs don't rule them out.
