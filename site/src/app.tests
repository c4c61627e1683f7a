// The page runs as JavaScript in a simulated browser, and these tests make its links natively.
import crc
import test_server { TestRequest, TestResponse, bytes_response, text_response }
import test_tabs { BrowserTab, css, open_tab, wait }
import /src/alphabet { Alphabet, Preset }
import /src/codec

const wedding_model: [u8] = embed "../../samples/wedding.model"
const held_out: [u8] = embed "../../samples/held-out.txt"

type StaticSite {
  response: TestResponse? = bytes_response(200, wedding_model),
  requests: List<TestRequest> = [],
}

StaticSite is Server {
  fn handle(edit self, request: TestRequest) -> TestResponse? {
    @requests.push(request)
    @response
  }
}

with test_tabs, Server = StaticSite {}

// What follows the "#" in a link to these bytes, which needn't be a web address.
fn fragment_for(address: [u8]) -> Text {
  model = Model(model_file.read(wedding_model))
  code = codec.pack(model, Alphabet(Preset.url.characters), address)
  concat([code, [Preset.url.characters[crc.crc32(0, address) % 62]]]).utf8_lossy()
}

const registry = "https://www.amazon.com/wedding/registry/2XK7Q9ZL4MB1T"
const hall = "HTTP://Maps.Example:8080/Château?b=%2f&a=%2F#Hall"

fn expect_offer(tab: BrowserTab, host: Str, address: Str) {
  expect tab.texts(css("h1")) == [host] and tab.texts(css(".address")) == [address]
  expect tab.texts(css("a, button")) == ["Open"] and tab.attribute("Open", "href") == address
}

fn expect_no_offer(tab: BrowserTab, heading: Str) {
  expect tab.texts(css("h1")) == [heading]
  expect tab.count(css("a, .address")) == 0 and not tab.is_visible("Open")
}

const unreadable = "This link can't be read"

test "a link shows its host and its address, and goes there only when Open is pressed" {
  tab = open_tab("/#{fragment_for(registry)}")
  wait(1h)
  expect_offer(tab, "www.amazon.com", registry)
  expect tab.leave_site(() => tab.click("Open")) == registry
}

test "Open leads to exactly the address, however it's spelled" {
  for (host, address) in [
    ("maps.example", hall),
    ("a.example", "https://a.example#@b.example/"),
    ("[2001:db8::1]", "https://[2001:DB8::1]:81/../%zz"),
    ("a.example", "https://a.example/\"><b>&amp;\u{202e}💍"),
  ] {
    expect_offer(open_tab("/?from=card#{fragment_for(address)}"), host, address)
  }
}

test "an address on the page's own site is loaded like any other" {
  tab = open_tab("/#{fragment_for("https://page.test/?rsvp")}")
  tab.click("Open")
  expect tab.address() == "/?rsvp" and Server.requests.size == 2
}

test "every held-out sample comes back" {
  tab = open_tab("/")
  for address in held_out.utf8_lossy().lines() {
    tab.visit("/#{fragment_for(address)}")
    expect tab.attribute("Open", "href") == address
  }
}

test "a damaged link is refused" {
  good = fragment_for(registry)
  code = good[..good.size - 1]
  escaped = "%{Int(good[0]).hex(2)}{good[1..]}"
  for bad in [code, "{code}_", good[1..], "{good}%20", "#{good}", "a#{good}", escaped, registry] {
    tab = open_tab("/#{bad}")
    expect_no_offer(tab, unreadable)
    expect not tab.has_text(css("body"), "amazon")
  }
}

test "so is a made-up link to anything but a web address" {
  for bytes in [
    concat(["javascript:alert(1)"]),
    concat(["mailto:a@b.example"]),
    concat(["/rsvp"]),
    concat(["https://www.amazon.com@gifts.example/"]),
    concat(["https://gifts.example\\.amazon.com/"]),
    concat(["https://www.аmazon.com/"]),
    concat(["https://0x7f.1/"]),
    concat(["https://a.example/\u{85}"]),
    concat(["https://a.example/", [0xff]]),
    concat([""]),
  ] {
    expect_no_offer(open_tab("/#{fragment_for(bytes)}"), unreadable)
  }
}

test "a missing or damaged model has a message of its own" {
  responses: List<TestResponse?> = [
    none,
    text_response(404, "Not found"),
    text_response(200, "<!doctype html>"),
    bytes_response(200, wedding_model[..4000]),
  ]

  for response in responses {
    Server.response = response
    for address in ["/", "/#a", "/#{fragment_for(registry)}"] {
      expect_no_offer(open_tab(address), "This page isn't working")
    }
  }
}

test "when the link changes, nothing of the old one is left" {
  tab = open_tab("/#{fragment_for(registry)}")
  tab.visit("/#{fragment_for(hall)}")
  expect_offer(tab, "maps.example", hall)
  tab.visit("/#a")
  expect_no_offer(tab, unreadable)
  tab.back()
  expect_offer(tab, "maps.example", hall)

  // It was one page throughout, and all that it ever sent was a plain request for the model.
  [request] = Server.requests else panic("there were {Server.requests.size} requests")
  expect request.method == "GET" and request.path == "/shortlink.model" and request.body == ""
}

test "a link that changes while the model is loading is the one that's read" {
  Server.response = bytes_response(200, wedding_model).after(5s)
  tab = open_tab("/#{fragment_for(registry)}")
  tab.visit("/#{fragment_for(hall)}")
  expect tab.texts(css("main")) == ["One moment…"]
  wait(5s)
  expect_offer(tab, "maps.example", hall)
}

const field = "Type or paste the link, or the part after its #"
const welcome = "Where does your link lead?"

test "with no link, or a bad one, a link can be typed or pasted" {
  good = fragment_for(hall)
  (start, heading) = each(("/", welcome), ("/?from=card#a", unreadable))
  for link in [good, "#{good}", " \u{a0}{good}\t ", " http://moved.example/?a#{good} "] {
    tab = open_tab(start)
    tab.paste(field, link)
    expect_no_offer(tab, heading)
    tab.click("Show the address")
    expect_offer(tab, "maps.example", hall)
    expect tab.address() == "{start.cut('#').0}#{good}"
    tab.back()
    expect_no_offer(tab, heading)
    expect tab.value(field) == ""
  }
}

test "a bad link stays in the field, to be corrected" {
  good = fragment_for(registry)
  for bad in [good[1..], "https://w.example/#", "# {good}", "##{good}", fragment_for("tel:1")] {
    tab = open_tab("/")
    tab.type(field, bad)
    tab.press("enter")
    expect_no_offer(tab, welcome)
    expect tab.has_text(css("form"), "can't be read")
    expect tab.value(field) == bad and tab.address() == "/"
    tab.type(field, good)
    expect not tab.has_text(css("form"), "can't be read")
    tab.press("enter")
    expect_offer(tab, "www.amazon.com", registry)
  }
}

test "the field forgives none of the slips that unpack does" {
  good = fragment_for(registry)
  for bad in ["{good[..4]} {good[4..]}", "{good[..4]}\t{good[4..]}", good.lower_ascii()] {
    tab = open_tab("/")
    tab.paste(field, bad)
    tab.click("Show the address")
    expect_no_offer(tab, welcome)
    expect tab.has_text(css("form"), "can't be read")
  }
}

test "what was typed goes when the link changes" {
  tab = open_tab("/#a")
  tab.type(field, "b")
  tab.press("enter")
  tab.visit("/#c")
  expect tab.value(field) == "" and not tab.has_text(css("form"), "can't be read")
  expect Server.requests.size == 1
}
