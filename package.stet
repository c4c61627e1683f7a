stet 55 sha384:26ddffcae810c9e652173bd82c143449b901fbec22662ef3d37be99e9c436ea6b13803723d2f2c6d0cbd96cded67af8a

// All that this program may access. If its code needs more, stet check says what to add.
limits src/main.stet
  may read args
  may edit $--out

// The sites that the page may load from or send to. It checks each address against this as it runs (stet doc NEEDS, Pages).
limits site
  may connect to self

ui site/

// The page reads links with the command's own code.
shared src/links.stet, src/web_address.stet, src/model_file.stet, src/model.stet, src/lexicon.stet
shared src/builtins.stet, src/patterns.stet, src/cost.stet, src/division.stet, src/alphabet.stet
shared src/codec.stet, src/coder.stet, src/exact_codec.stet, src/exact_coder.stet
shared src/code_length.stet, src/numerals.stet, src/proofs/
