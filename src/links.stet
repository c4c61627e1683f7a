// A link is a page's address, "#", an address's code in the url alphabet, and a check character.
// Printed links depend on all of that, so it can never change.
import crc
import ./alphabet { Alphabet, Preset }
import ./codec
import ./model { Model }
import ./web_address { WebAddress }

const letters = Alphabet(Preset.url.characters)

// These are all letters and digits, so a link doesn't end in what looks like punctuation.
const check_characters = "0123456789ABCDEFGHIJKLMNOPQRSTUVWXYZabcdefghijklmnopqrstuvwxyz"

fn check_of(address: [u8]) -> u8 { check_characters[crc.crc32(0, address) % 62] }

// Where the page is published.
pub type Page { pub readonly address: WebAddress }

pub fn Page.parse(bytes: [u8]) -> Page? {
  if bytes.has('#') { return none }
  Page { address: try web_address.parse(bytes) }
}

pub fn make(model: Model, page: Page, address: WebAddress) -> List<u8> {
  bytes = address.href.bytes
  concat([page.address.href, "#", codec.pack(model, letters, bytes), [check_of(bytes)]])
}
