// The only kind of address that a link may hold. Anyone can make up a link, so whatever one holds
// has to become a WebAddress before it's shown.

pub type WebAddress {
  pub readonly href: Href,  // Exactly as it was written.
  pub readonly host: Text,  // In small letters, so that a capital I can't pass for an l.
}

pub fn parse(bytes: [u8]) -> WebAddress? {
  text = try bytes.utf8()
  if text.chars.any(c => is_forbidden(c)) { return none }

  (host, _port) = try Url.split_host_port(authority_of(try after_scheme(text)))
  if not is_valid_host(host) { return none }  // This refuses a user name too, for its @.
  WebAddress { href: try safe_href(text), host: host.lower_ascii() }
}

fn is_forbidden(c: Char) -> Bool {
  c.is_space() or c is '\\' | '\u{0}'..='\u{1f}' | '\u{7f}'..='\u{9f}'
}

fn after_scheme(text: Str) -> Str? {
  if text.starts_with_no_case_ascii("http://") { return text[7..] }
  if text.starts_with_no_case_ascii("https://") { return text[8..] }
  none
}

// The host and the port end where a path, a query or a fragment begins.
fn authority_of(rest: Str) -> Str { rest.cut('/').0.cut('?').0.cut('#').0 }

// A browser would turn any other host into a different one, as it does 127.1, or refuse it.
fn is_valid_host(host: Str) -> Bool {
  kind = Url.host_kind(host) else return false
  match kind {
    :name | :v4(_) | :v6(_, _) => true
    :unicode | :ends_in_number => false
  }
}
