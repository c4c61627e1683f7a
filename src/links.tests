import ./fixtures { Fragment }
import ./model { Learned }
import ./patterns

fn page_at(text: Str) -> Page { Page.parse(text) else panic("it's a page's address") }
fn web(text: Str) -> WebAddress { web_address.parse(text) else panic("it's a web address") }

test "a page's address is a web address with no fragment" {
  expect Page.parse("HTTP://w.example/é?a")?.address.href == "HTTP://w.example/é?a"
  expect Page.parse(each("https://w.example/#", "https://w.example/#top", "w.example", "")) is none
}

// The CRC-32s of these, from Python's zlib, leave 0, 9, 10, 35, 36 and 61.
test "the check counts through the digits, the capitals and the small letters" {
  model = Model(Learned {})
  for (address, check) in [
    ("https://a.example/127", "0"),
    ("https://a.example/219", "9"),
    ("https://a.example/1", "A"),
    ("https://a.example/33", "Z"),
    ("https://a.example/41", "a"),
    ("https://a.example/86", "z"),
  ] {
    code = codec.pack(model, Alphabet(Preset.url.characters), address)
    expect make(model, page_at("http://W.example"), web(address))
      == concat(["http://W.example#", code, check])
  }
}

test "a link gives back its address under any model" (seed: u8, parts: List<Fragment>) {
  model = Model(fixtures.arbitrary_learned(seed))
  address = web("HTTP://a.Example/{fixtures.address_of(parts).utf8_lossy()}")
  link = make(model, page_at("https://w.example/?a"), address)
  expect follow(model, link) == address
  expect follow(model, link["https://w.example/?a#".size..]) == address
}

// What anyone could put after the "#", for any bytes.
fn forge(model: Model, bytes: [u8]) -> List<u8> {
  concat([codec.pack(model, letters, bytes), [check_of(bytes)]])
}

test "only the right check will do" {
  model = Model(Learned {})
  good = forge(model, "https://a.example/")
  code = good[..good.size - 1]
  expect follow(model, code) fails :unreadable
  for c in patterns.every_byte {
    if c != good[code.size] {
      expect follow(model, concat(["#", code, [c]])) fails :unreadable
    }
  }
}

test "all up to the first # is ignored, and nothing else is" {
  model = Model(Learned {})
  good = forge(model, "https://a.example/").utf8_lossy()
  expect follow(model, concat([[0xff], " any thing?#", good])).href == "https://a.example/"

  escaped = "%{Int(good[0]).hex(2)}{good[1..]}"
  for bad in ["", "#", "##{good}", "#{good}#", "# {good}", " {good}", "{good} ", escaped] {
    expect follow(model, bad) fails :unreadable
  }
}

test "a made-up link gives a web address or nothing" (rest: List<u8>) {
  model = Model(Learned {})
  bytes = concat([each("", "javascript:", "https://a.example@", "https://a.example/"), rest])
  if web_address.parse(bytes) is some(address) {
    expect follow(model, forge(model, bytes)) == address
  } else {
    expect follow(model, forge(model, bytes)) fails :not_a_web_address
  }
}
