test "a web address is kept as it's written, and its host is found" {
  for (written, host) in [
    ("http://a", "a"),
    ("https://www.amazon.com/wedding/registry/2XK7Q9ZL4MB1T", "www.amazon.com"),
    ("HTTP://Maps.Example:8080/Château?b=%2f&a=%2F#Hall", "maps.example"),
    ("hTtPs://paypaI.example", "paypai.example"),
    ("https://my_list.xn--bcher-kva.example./", "my_list.xn--bcher-kva.example."),
    ("https://a.example:0", "a.example"),
    ("https://a.example:65535", "a.example"),
    ("https://a.example:/", "a.example"),
    ("https://192.0.2.1:81/", "192.0.2.1"),
    ("https://[2001:DB8::1]:81/", "[2001:db8::1]"),
    ("https://a.example/@b.example", "a.example"),
    ("https://a.example?@b.example/", "a.example"),
    ("https://a.example#@b.example/?", "a.example"),
    ("https://a.example//../%zz%/<\"'`>[\{|}]^##\u{a1}\u{202e}💍", "a.example"),
  ] {
    address = parse(written) else panic("{written} was refused")
    expect address.href == written and address.host == host
  }
}

fn expect_refused(addresses: [Text]) {
  for address in addresses { expect parse(address) is none }
}

test "only http and https will do" {
  expect_refused(["", "a.example", "//a.example", "/a", "http:a.example", "http:/a.example"])
  expect_refused(["httpss://a.example", "httpſ://a.example", "view-source:https://a.example"])
  expect_refused(["javascript:alert(1)", "javascript://a.example/%0Aalert(1)", "data:,a"])
  expect_refused(["ftp://a.example", "mailto:a@b.example", "tel:1"])
}

const bad_authorities = """
  :80 /a.example . .a a..b a*b a,b %61.example bücher.example a。example
  127.1 2130706433 0x7f.0.0.1 010.0.0.1 256.0.0.1 web.1 a.0x
  ::1 2001:db8::1:80 [::1 [::1]a [a] [192.0.2.1] [fe80::1%25a]
  a:65536 a:000080 a:-1 a:+1 a:8o a:1:2
  @a a@ a.example@b.example a:1@b a:b@c:1 a@[::1]
  """

test "a host has to be valid, in ASCII, and have no user name" {
  rest = each("", "/", "?", "#")
  expect_refused(["https://{rest}"])
  expect_refused(bad_authorities.words().map(authority => "https://{authority}{rest}"))
}

test "a space, a backslash or a control character is refused anywhere" {
  address = "https://a.example:1/b?c#d"
  for bad in " \\\u{0}\t\n\r\u{1b}\u{1f}\u{7f}\u{80}\u{85}\u{9f}\u{a0}\u{2028}\u{3000}".chars {
    for at in 0..=address.size { expect parse("{address[..at]}{bad}{address[at..]}") is none }
  }
}

test "so are bytes that aren't UTF-8" {
  endings: List<List<u8>> = [[0xff], [0xc3], [0xc0, 0xaf], [0xed, 0xa0, 0x80]]
  for ending in endings { expect parse(concat(["https://a.example/", ending])) is none }
}

test "any other text may follow the host" (rest: Text) {
  allowed = rest.chars.all(c => Int(c) > 0x20 and not (0x7f <= Int(c) <= 0x9f))
    and not rest.has('\\')
    and not rest.chars.any(c => c.is_space())
  address = parse("https://a.example{each("/", "?", "#")}{rest}")
  expect address?.host == if allowed { "a.example" } else { none }
}

const host_parts: List<Text> = [
  "a", "Z", "0", "1", "255", "0x", "-", "_", ".", "xn--", "1.2.3.4", ":", "::", "[::", "[", "]",
  "@",
]

type HostPart = Int where 0 <= it < host_parts.size

// This also gives parse's tested claim hosts of every shape.
test "the host is all that's between the scheme and the port" (parts: List<HostPart>) {
  host = parts.first_items(each(2, 3, 6)).map(part => host_parts[part]).join("")
  if parse("hTTp://{host}:80/") is some(address) { expect address.host == host.lower_ascii() }
}
