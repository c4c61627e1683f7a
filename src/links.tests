import ./model { Learned }

fn page_at(text: Str) -> Page { Page.parse(text) else panic("it's a page's address") }
fn web(text: Str) -> WebAddress { web_address.parse(text) else panic("it's a web address") }

test "a page's address is a web address with no fragment" {
  expect Page.parse("HTTP://w.example/é?a")?.address.href == "HTTP://w.example/é?a"
  expect Page.parse(each("https://w.example/#", "https://w.example/#top", "w.example", "")) is none
}

// The CRC-32s of these, from Python's zlib, leave 0, 9, 10, 35, 36 and 61.
test "the check counts through the digits, the capitals and the small letters" {
  model = Model(Learned {})
  for (address, check) in [
    ("https://a.example/127", "0"),
    ("https://a.example/219", "9"),
    ("https://a.example/1", "A"),
    ("https://a.example/33", "Z"),
    ("https://a.example/41", "a"),
    ("https://a.example/86", "z"),
  ] {
    code = codec.pack(model, Alphabet(Preset.url.characters), address)
    expect make(model, page_at("http://W.example"), web(address))
      == concat(["http://W.example#", code, check])
  }
}
