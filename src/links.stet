// A link is a page's address, "#", an address's code in the url alphabet, and a check character.
// Printed links depend on all of that, so it can never change.
import crc
import ./alphabet { Alphabet, Preset }
import ./codec
import ./model { Model }
import ./web_address { WebAddress }

const letters = Alphabet(Preset.url.characters)

// These are all letters and digits, so a link doesn't end in what looks like punctuation.
const check_characters = "0123456789ABCDEFGHIJKLMNOPQRSTUVWXYZabcdefghijklmnopqrstuvwxyz"

fn check_of(address: [u8]) -> u8 { check_characters[crc.crc32(0, address) % 62] }

// Where the page is published.
pub type Page { pub readonly address: WebAddress }

pub fn Page.parse(bytes: [u8]) -> Page? {
  if bytes.has('#') { return none }
  Page { address: try web_address.parse(bytes) }
}

pub fn make(model: Model, page: Page, address: WebAddress) -> List<u8> {
  bytes = address.href.bytes
  concat([page.address.href, "#", codec.pack(model, letters, bytes), [check_of(bytes)]])
}

pub table BadLink   | message: Str {
  unreadable        | "is mistyped or cut short, or was made with another model"
  not_a_web_address | "doesn't hold a web address"
}

// All that matters in a link is what follows its first "#". That part will do by itself, too.
pub fn fragment_of(link: [u8]) -> [u8] { link.cut('#').1 else link }

// The command and the page both read links with this.
pub fn follow(model: Model, link: [u8]) -> WebAddress fails BadLink {
  fragment = fragment_of(link)
  check = fragment.last() else fail :unreadable
  bytes = codec.unpack(model, letters, fragment[..fragment.size - 1]) catch _ { fail :unreadable }
  if check != check_of(bytes) { fail :unreadable }
  web_address.parse(bytes) else fail :not_a_web_address
}
