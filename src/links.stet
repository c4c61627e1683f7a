// A link is a page's address, "#", an address's code in the url alphabet, and a check character.
// Printed links depend on all of that, so it can never change.
import crc
import ./alphabet { Alphabet, Preset }
import ./codec
import ./division
import ./model { Model }
import ./web_address { WebAddress }

const letters = Alphabet(Preset.url.characters)

// The alphabet's first 62 characters are its digits, capitals and small letters.
fn check_of(address: [u8]) -> u8 { letters.characters[crc.crc32(0, address) % 62] }

// Where the page is published.
pub type Page { pub readonly address: WebAddress }
  claim not @address.href.bytes.has('#')

pub fn Page.parse(bytes: [u8]) -> Page? {
  claim result?.address == if bytes.has('#') { none } else { web_address.parse(bytes) }

  if bytes.has('#') { return none }
  Page { address: try web_address.parse(bytes) }
}

pub fn make(model: Model, page: Page, address: WebAddress) -> List<u8> {
  require address.href.size <= division.max_address_size

  claim never panics except ["deep recursion"]
  claim terminates
  claim follow(model, result) == address

  // It gives the same wherever the page has moved to, and has nothing that a browser would escape.
  claim result == page.address.href.bytes + ['#'] + fragment_of(result)
  claim follow(model, fragment_of(result)) == address
  claim every c in fragment_of(result) { c is '0'..='9' | 'A'..='Z' | 'a'..='z' | '-' | '_' }

  bytes = address.href.bytes
  fragment = concat([codec.pack(model, letters, bytes), [check_of(bytes)]])
  prove every c in letters.characters { c is '0'..='9' | 'A'..='Z' | 'a'..='z' | '-' | '_' }
  prove every c in fragment { letters.characters.has(c) }
  prove not fragment.has('#')
  proof cut_join(page.address.href.bytes, '#', fragment)
  proof cut_join(fragment, '#', [])
  concat([page.address.href, "#", fragment])
}

pub table BadLink   | message: Str {
  unreadable        | "is mistyped or cut short, or was made with another model"
  not_a_web_address | "doesn't hold a web address"
}

// All that matters in a link is what follows its first "#". That part will do by itself, too.
pub fn fragment_of(link: [u8]) -> [u8] { link.cut('#').1 else link }

// The command and the page both read links with this.
pub fn follow(model: Model, link: [u8]) -> WebAddress fails BadLink {
  claim never panics
  claim terminates
  claim if succeeds {
    given = fragment_of(link)
    given.size > 0
      and result.href.bytes == codec.unpack(model, letters, given[..given.size - 1])
      and given[given.size - 1] == check_of(result.href)
  }

  // Nothing is skipped, such as a space.
  claim if succeeds {
    every c in fragment_of(link) { letters.characters.has(c) }
  }

  fragment = fragment_of(link)
  check = fragment.last() else fail :unreadable
  bytes = codec.unpack(model, letters, fragment[..fragment.size - 1]) catch _ { fail :unreadable }
  if check != check_of(bytes) { fail :unreadable }
  web_address.parse(bytes) else fail :not_a_web_address
}
