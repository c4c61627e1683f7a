// The only kind of address that a link may hold. Anyone can make up a link, so whatever one holds
// has to become a WebAddress before it's shown.

pub type WebAddress {
  pub readonly href: Href,  // Exactly as it was written.
  pub readonly host: Text,  // In small letters, so that a capital I can't pass for an l.
}
  claim is_web_address(@href.bytes) and @host.bytes == host_in(@href.bytes)?.lower_ascii()
  claim leads_to(@href.bytes, @host.bytes)
  claim safe_href(@href) is not none

pub spec fn is_web_address(bytes: [u8]) -> Bool {
  text = bytes.utf8() else return false
  host = host_in(bytes) else return false
  host.host_kind() is some(kind) and kind is :name | :v4(_) | :v6(_, _) and every c in text.chars {
    not c.is_space() and c != '\\' and Int(c) >= 0x20 and not (0x7f <= Int(c) <= 0x9f)
  }
}

// This is none if the scheme or the port is wrong.
spec fn host_in(bytes: [u8]) -> [u8]? {
  start = try scheme_size(bytes)
  (try before_path(bytes[start..]).split_host_port()).0
}

spec fn scheme_size(bytes: [u8]) -> Int? {
  if bytes.starts_with_no_case_ascii("http://") { return 7 }
  if bytes.starts_with_no_case_ascii("https://") { return 8 }
  none
}

// The harm that a made-up link could do is to show one host and lead to another. So the host comes
// straight after the scheme, only a port is between it and the path, and it has no character that
// a browser would skip, decode, map to another or take for the end of a user name.
spec fn leads_to(address: [u8], host: [u8]) -> Bool {
  start = scheme_size(address) else return false
  port = before_path(address[start..]).lower_ascii().strip_prefix(host) else return false
  host.size > 0
    and (every c in host {
      c is 'a'..='z' | '0'..='9' | '-' | '_' | '.' | '[' | ':' | ']'
    })
    and every i, c in port {
      if i == 0 { c == ':' } else { c is '0'..='9' }
    }
}

pub fn parse(bytes: [u8]) -> WebAddress? {
  claim never panics
  claim terminates
  claim if result is some(address) { address.href.bytes == bytes }
  claim (result is not none)
    == (is_web_address(bytes) and bytes.utf8() is some(written) and safe_href(written) is not none)

  // safe_href never turns one away, but the prover can't see all of its rule.
  tested claim (result is not none) == is_web_address(bytes)

  text = try bytes.utf8()
  if text.chars.any(c => is_forbidden(c)) { return none }

  prove is_unbroken(bytes)
  (host, _port) = try Url.split_host_port(authority_of(try after_scheme(text)))
  if not is_valid_host(host) { return none }  // This refuses a user name too, for its @.
  prove leads_to(bytes, host.bytes.lower_ascii())
  WebAddress { href: try safe_href(text), host: host.lower_ascii() }
}

fn is_forbidden(c: Char) -> Bool {
  c.is_space() or c is '\\' | '\u{0}'..='\u{1f}' | '\u{7f}'..='\u{9f}'
}

fn after_scheme(text: Str) -> Str? {
  if text.starts_with_no_case_ascii("http://") { return text[7..] }
  if text.starts_with_no_case_ascii("https://") { return text[8..] }
  none
}

// The host and the port end where a path, a query or a fragment begins.
fn authority_of(rest: Str) -> Str { rest.cut('/').0.cut('?').0.cut('#').0 }

// A browser would turn any other host into a different one, as it does 127.1, or refuse it.
fn is_valid_host(host: Str) -> Bool {
  kind = Url.host_kind(host) else return false
  match kind {
    :name | :v4(_) | :v6(_, _) => true
    :unicode | :ends_in_number => false
  }
}
