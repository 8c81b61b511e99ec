// Cuts an address where a browser would (URL Standard, section 4.4), but repairs nothing and drops
// nothing, so that any text at all can be split and joined again.
import unicode
import ./scheme { Scheme, scheme_size, without_breaks }

// Each part is as it was written, with its own punctuation, and is empty if it's absent.
pub data Address {
  before: Text,    // Spaces, or an opening bracket or quote
  scheme: Text,    // https:
  slashes: Text,   // //
  user: Text,      // ann:secret@
  host: Text,      // example.com
  port: Text,      // :8080
  path: Text,      // /a/b
  query: Text,     // ?q=1
  fragment: Text,  // #top
  after: Text,
}

const breaks = ascii_set("\t\n\r")
const slashes_and_breaks = ascii_set("/\\\t\n\r")
const wrappers: List<(Text, Text)> = [("<", ">"), ("(", ")"), ("\"", "\""), ("'", "'"), ("“", "”")]

pub fn Address.kind(self) -> Scheme { Scheme.read(@scheme) }

// A bare address, such as "a.example/b", has nothing to mark where its host section begins.
pub fn Address.is_bare(self) -> Bool { @scheme.is_empty() and @slashes.is_empty() }

pub fn Address.ends_in_host_section(self) -> Bool {
  not @host.is_empty() and @path.is_empty() and @query.is_empty() and @fragment.is_empty()
}

// What follows "mailto:" or "data:" is called a path too, but its slashes mean nothing.
pub fn Address.has_segments(self) -> Bool {
  @kind().is_special() or without_breaks(@path).starts_with("/")
}

pub spec fn joined(address: Address) -> [u8] {
  address.before
    + address.scheme
    + address.slashes
    + address.user
    + address.host
    + address.port
    + address.path
    + address.query
    + address.fragment
    + address.after
}

pub fn split(text: Str) -> Address {
  claim joined(result) == text

  // Every at sign in the host section comes before the host.
  claim not result.host.has('@') and not result.port.has('@')
  claim result.user.is_empty() or result.user.ends_with("@")

  // The section isn't cut short, which could leave its at sign in the next part.
  claim if not result.host.is_empty() and not result.path.is_empty() {
    result.path[0] is '/' | '\\'
  }

  claim result.query.is_empty() or result.query[0] == '?'
  claim result.fragment.is_empty() or result.fragment[0] == '#'

  // Nor does it run on, to an at sign in the path, the query or the fragment.
  claim every c in result.user + result.host + result.port { c is not ('/' | '?' | '#') }

  (before, link, after) = cut_margins(text)
  (sent, fragment) = cut_at(link, link.bytes.find_or_end('#'))
  (place, query) = cut_at(sent, sent.bytes.find_or_end('?'))
  (scheme, after_scheme) = cut_at(place, scheme_size(place))
  (slashes, section, path) = cut_host_section(after_scheme, Scheme.read(scheme))
  (user, host, port) = cut_host(section)
  Address { before, scheme, slashes, user, host, port, path, query, fragment, after }
}

pub fn cut_at(text: Str, at: Int) -> (Str, Str) {
  require 0 <= at <= text.size
  claim result.0 + result.1 == text and result.0.size == at

  (text[..at], text[at..])
}

// Sets aside what a link picks up when it's copied out of a message.
fn cut_margins(text: Str) -> (Str, Str, Str) {
  claim result.0 + result.1 + result.2 == text

  (_, unindented) =
    unicode.split_prefix_where(text, c => is_blank(c) or unicode.is_default_ignorable(c))
  (trimmed, _) = unicode.split_suffix_where(unindented, is_blank)
  wrapper = wrapper_size(trimmed)
  (before, rest) = cut_at(text, text.size - unindented.size + wrapper)
  (link, after) = cut_at(rest, trimmed.size - 2 * wrapper)
  (before, link, after)
}

fn is_blank(c: Char) -> Bool { c <= ' ' or c.is_space() }

// Returns the size of each of the brackets or quotes round `text`, or 0 if it has none.
fn wrapper_size(text: Str) -> Int {
  for (opening, closing) in wrappers {
    if text.strip_prefix(opening) is some(rest) and rest.ends_with(closing) { return opening.size }
  }

  0
}

// Cuts what follows the scheme into the slashes, the host section and the path.
fn cut_host_section(text: Str, kind: Scheme) -> (Str, Str, Str) {
  claim result.0 + result.1 + result.2 == text
  claim if not result.1.is_empty() and not result.2.is_empty() { result.2[0] is '/' | '\\' }
  claim not result.1.has('/')

  start = host_section_start(text, kind) else return ("", "", text)
  (slashes, rest) = cut_at(text, start)
  slash = rest.bytes.find_or_end('/')
  end = if kind.is_special() { min(slash, rest.bytes.find_or_end('\\')) } else { slash }
  (section, path) = cut_at(rest, end)
  (slashes, section, path)
}

fn host_section_start(text: Str, kind: Scheme) -> Int? {
  run = text.bytes.skip(0, slashes_and_breaks)
  match kind {
    :http | :https | :network => run
    :missing => if without_breaks(text[..run]).size == 1 or text.starts_with(".") {
      none
    } else {
      run
    }
    else => after_slash(text, try after_slash(text, 0, kind), kind)
  }
}

fn after_slash(text: Str, from: Int, kind: Scheme) -> Int? {
  at = text.bytes.skip(from, breaks)
  c = try text.get(at)
  if c == '/' or (c == '\\' and kind.is_special()) { at + 1 } else { none }
}

// Cuts the host section into the user, the host and the port. It's the last at sign that counts.
fn cut_host(section: Str) -> (Str, Str, Str) {
  claim result.0 + result.1 + result.2 == section
  claim not result.1.has('@') and not result.2.has('@')
  claim result.0.is_empty() or result.0.ends_with("@")

  user_size = if section.bytes.find_last('@') is some(at) { at + 1 } else { 0 }
  (user, rest) = cut_at(section, user_size)
  (host, port) = cut_at(rest, port_start(rest))
  (user, host, port)
}

// A colon between square brackets belongs to an IPv6 address.
fn port_start(text: Str) -> Int {
  var is_in_brackets = false
  for at, c in text.bytes {
    if c == ':' and not is_in_brackets { return at }
    if c is '[' | ']' { is_in_brackets = c == '[' }
  }

  text.size
}
