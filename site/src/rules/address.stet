// Cuts an address where a browser would (URL Standard, section 4.4), but repairs nothing and drops
// nothing, so that any text at all can be split and joined again.
import unicode
import ./scheme { Scheme, is_scheme, scheme_size, without_breaks }

// Each part is as it was written, with its own punctuation, and is empty if it's absent.
pub data Address {
  before: Text,    // Spaces, or an opening bracket or quote
  scheme: Text,    // https:
  slashes: Text,   // //
  user: Text,      // ann:secret@
  host: Text,      // example.com
  port: Text,      // :8080
  path: Text,      // /a/b
  query: Text,     // ?q=1
  fragment: Text,  // #top
  after: Text,
}

const breaks = ascii_set("\t\n\r")
pub const slashes_and_breaks = ascii_set("/\\\t\n\r")

const enclosures: List<(Text, Text)> = [
  ("<", ">"), ("(", ")"), ("\"", "\""), ("'", "'"), ("“", "”"),
]

pub fn Address.kind(self) -> Scheme { Scheme.read(@scheme) }

// A bare address, such as "a.example/b", has nothing to mark where its host section begins.
pub fn Address.is_bare(self) -> Bool { @scheme.is_empty() and @slashes.is_empty() }

// Nothing has ended its host section, so any text that followed would be part of that.
pub fn Address.has_open_section(self) -> Bool {
  @path.is_empty() and @query.is_empty() and @fragment.is_empty()
}

// The open section has a host in it, which a later at sign would turn into a user name.
pub fn Address.has_host_in_open_section(self) -> Bool {
  not @host.is_empty() and @has_open_section()
}

// What follows "mailto:" or "data:" is called a path too, but its slashes mean nothing.
pub fn Address.has_segments(self) -> Bool {
  @kind().is_special() or without_breaks(@path).starts_with("/")
}

pub spec fn joined(address: Address) -> [u8] {
  address.before
    + address.scheme
    + address.slashes
    + address.user
    + address.host
    + address.port
    + address.path
    + address.query
    + address.fragment
    + address.after
}

pub spec fn host_section(address: Address) -> [u8] { address.user + address.host + address.port }

pub spec fn host_start(address: Address) -> Int {
  address.before.size + address.scheme.size + address.slashes.size + address.user.size
}

// Of ASCII, a margin holds only spaces, control characters, brackets and quotes.
spec fn is_margin(text: [u8]) -> Bool {
  every c in text {
    c <= ' ' or c >= 0x80 or c is '<' | '>' | '(' | ')' | '"' | '\''
  }
}

spec fn are_slashes(text: [u8]) -> Bool {
  every c in text { c is '/' | '\\' | '\t' | '\n' | '\r' }
}

spec fn is_slash(c: u8, kind: Scheme) -> Bool { c == '/' or (c == '\\' and kind.is_special()) }

pub fn split(text: Str) -> Address {
  claim joined(result) == text

  // Every at sign in the host section comes before the host.
  claim not result.host.has('@') and not result.port.has('@')
  claim result.user.is_empty() or result.user.ends_with("@")

  // The section isn't cut short, which could leave its at sign in the next part.
  claim if not result.host.is_empty() and not result.path.is_empty() {
    result.path[0] is '/' | '\\'
  }

  claim result.query.is_empty() or result.query[0] == '?'
  claim result.fragment.is_empty() or result.fragment[0] == '#'

  // Nor does it run on, to an at sign in the path, the query or the fragment.
  claim every c in result.user + result.host + result.port { c is not ('/' | '?' | '#') }

  claim if result.kind() is :missing | :http | :https | :network | :file {
    not host_section(result).has('\\')
  }

  // The parts round the section swallow none of it.
  claim is_margin(result.before) and is_margin(result.after)
  claim result.scheme.is_empty() or is_scheme(result.scheme)
  claim are_slashes(result.slashes)
  claim if not result.path.is_empty() and (result.slashes + host_section(result)).size > 0 {
    is_slash(result.path[0], result.kind())
  }

  // The usual schemes are found.
  claim if text.starts_with("https://") { result.before.is_empty() and result.scheme == "https:" }
  claim if text.starts_with("http://") { result.before.is_empty() and result.scheme == "http:" }

  // Whatever follows the slashes of a web address is its host section, and not a path.
  claim if result.kind() is :http | :https | :network and not result.path.is_empty() {
    host_section(result).size > 0
  }

  // Each later part begins at its first mark, though an IPv6 address has colons of its own.
  claim result.port.is_empty() or result.port[0] == ':'
  claim result.host.has('[') or not result.host.has(':')
  claim not result.path.has('?') and not result.path.has('#') and not result.query.has('#')

  (before, link, after) = cut_margins(text)
  (sent, fragment) = cut_at(link, link.bytes.find_or_end('#'))
  (place, query) = cut_at(sent, sent.bytes.find_or_end('?'))
  (scheme, after_scheme) = cut_at(place, scheme_size(place))
  (slashes, section, path) = cut_host_section(after_scheme, Scheme.read(scheme))
  (user, host, port) = cut_host(section)
  Address { before, scheme, slashes, user, host, port, path, query, fragment, after }
}

// The same from the side of the pasted text: whatever is planted between "https://" and an at
// sign, the host begins after it.
pub proof fn planted_text_is_not_the_host(text: Str, start: Size, at_sign: Size) {
  require start <= at_sign < text.size and text[at_sign] == '@'
  require text[..start] == "https://" or text[..start] == "http://"
  require every c in text[start..at_sign] { c is not ('/' | '\\' | '?' | '#') }

  claim if split(text) returns address {
    user_start = address.before.size + address.scheme.size + address.slashes.size
    user_start <= at_sign < user_start + address.user.size
  }

  if split(text) returns address {
    rest = address.path + address.query + address.fragment
    at_sign_is_in_user(
      text[start - 2..],
      at_sign - start + 2,
      address.slashes,
      address.user,
      address.host + address.port,
      rest,
      address.after,
    )
  }
}

proof fn at_sign_is_in_user(
  text: [u8],
  at_sign: Int,
  slashes: [u8],
  user: [u8],
  host: [u8],
  rest: [u8],
  after: [u8],
) {
  require 2 <= at_sign < text.size and text[0] == '/' and text[1] == '/' and text[at_sign] == '@'
  require every at in 2..at_sign { text[at] is not ('/' | '\\' | '?' | '#') }
  require text == slashes + user + host + rest + after
  require not slashes.has('@') and not host.has('@') and not after.has('@')
  require not user.has('/') and not host.has('/')
  require if not rest.is_empty() {
    rest[0] is '\\' | '?' | '#' or (rest[0] == '/' and user.size + host.size > 0)
  }

  claim slashes.size <= at_sign < slashes.size + user.size
}

pub fn cut_at(text: Str, at: Int) -> (Str, Str) {
  require 0 <= at <= text.size
  claim result.0 + result.1 == text and result.0.size == at

  (text[..at], text[at..])
}

// Sets aside what a link picks up when it's copied out of a message.
fn cut_margins(text: Str) -> (Str, Str, Str) {
  claim result.0 + result.1 + result.2 == text
  claim is_margin(result.0) and is_margin(result.2)

  (outer_before, trimmed, _) = cut_blanks(text)
  enclosure = enclosure_size(trimmed)
  (inner_before, link, _) = cut_blanks(trimmed[enclosure..trimmed.size - enclosure])
  (before, rest) = cut_at(text, outer_before.size + enclosure + inner_before.size)
  (before, link, rest[link.size..])
}

fn cut_blanks(text: Str) -> (Str, Str, Str) {
  claim result.0 + result.1 + result.2 == text
  claim is_margin(result.0) and is_margin(result.2)

  (before, rest) = cut_at(text, text.size - without_first_blanks(text).size)
  (middle, after) = cut_at(rest, without_last_blanks(rest).size)
  (before, middle, after)
}

fn without_first_blanks(text: Str) -> Str {
  claim text.ends_with(result) and is_margin(text.bytes[..text.size - result.size])

  unicode.split_prefix_where(text, c => is_blank(c) or unicode.is_default_ignorable(c)).1
}

fn without_last_blanks(text: Str) -> Str {
  claim text.starts_with(result) and is_margin(text.bytes[result.size..])

  unicode.split_suffix_where(text, is_blank).0
}

fn is_blank(c: Char) -> Bool { c <= ' ' or c.is_space() }

// Returns the size of each of the brackets or quotes round `text`, or 0 if it has none.
fn enclosure_size(text: Str) -> Int {
  claim 0 <= 2 * result <= text.size
  claim is_margin(text.bytes[..result]) and is_margin(text.bytes[text.size - result..])

  for (opening, closing) in enclosures {
    if text.strip_prefix(opening) is some(rest) and rest.ends_with(closing) { return opening.size }
  }

  0
}

// Cuts what follows the scheme into the slashes, the host section and the path.
fn cut_host_section(text: Str, kind: Scheme) -> (Str, Str, Str) {
  claim result.0 + result.1 + result.2 == text
  claim if not result.1.is_empty() and not result.2.is_empty() { result.2[0] is '/' | '\\' }
  claim not result.1.has('/')
  claim if kind.is_special() { not result.1.has('\\') }
  claim are_slashes(result.0)
  claim if 0 < result.2.size < text.size { is_slash(result.2[0], kind) }
  claim if kind is :http | :https | :network and not result.2.is_empty() { not result.1.is_empty() }

  start = host_section_start(text, kind) else return ("", "", text)
  (slashes, rest) = cut_at(text, start)
  slash = rest.bytes.find_or_end('/')
  end = if kind.is_special() { min(slash, rest.bytes.find_or_end('\\')) } else { slash }
  (section, path) = cut_at(rest, end)
  (slashes, section, path)
}

fn host_section_start(text: Str, kind: Scheme) -> Int? {
  claim if result is some(start) { 0 <= start <= text.size and are_slashes(text.bytes[..start]) }

  run = text.bytes.skip(0, slashes_and_breaks)
  match kind {
    :http | :https | :network => run
    :missing => if without_breaks(text[..run]).size == 1 or text.starts_with(".") {
      none
    } else {
      run
    }
    else => after_slash(text, try after_slash(text, 0, kind), kind)
  }
}

fn after_slash(text: Str, from: Int, kind: Scheme) -> Int? {
  at = text.bytes.skip(from, breaks)
  c = try text.get(at)
  if c == '/' or (c == '\\' and kind.is_special()) { at + 1 } else { none }
}

// Cuts the host section into the user, the host and the port. It's the last at sign that counts.
fn cut_host(section: Str) -> (Str, Str, Str) {
  claim result.0 + result.1 + result.2 == section
  claim not result.1.has('@') and not result.2.has('@')
  claim result.0.is_empty() or result.0.ends_with("@")
  claim result.2.is_empty() or result.2[0] == ':'
  claim result.1.has('[') or not result.1.has(':')

  user_size = if section.bytes.find_last('@') is some(at) { at + 1 } else { 0 }
  (user, rest) = cut_at(section, user_size)
  (host, port) = cut_at(rest, port_start(rest))
  (user, host, port)
}

// A colon between square brackets belongs to an IPv6 address.
fn port_start(text: Str) -> Int {
  claim 0 <= result <= text.size and (result == text.size or text[result] == ':')
  claim text.bytes[..result].has('[') or not text.bytes[..result].has(':')

  var is_in_brackets = false
  for at, c in text.bytes {
    invariant text.bytes[..at].has('[') or not (is_in_brackets or text.bytes[..at].has(':'))

    if c == ':' and not is_in_brackets { return at }
    if c is '[' | ']' { is_in_brackets = c == '[' }
  }

  text.size
}
