// Cuts an address's parts into the pieces that the page colors, such as one for each parameter.
import ./address { Address, cut_at, host_section, joined }
import ./base64
import ./dots { Removals }
import ./overrun { Risk }
import ./percent { without_escapes }
import ./proofpoint { v3_start }
import ./scheme { without_breaks }
import ./wrapper { Wrapper }

pub table Part | label: Str {
  margin       | "ignored"
  scheme       | "scheme"
  user         | "user name"
  password     | "password"
  host         | "host"
  port         | "port"
  words        | "text"  // This takes the host section's place in what isn't an address.
  path         | "path"
  query        | "query"
  fragment     | "fragment"
}

// In "&id=7" the opening is "&", the name is "id=" and the value is "7". Only a scheme's slashes
// and a user's at sign are closings.
pub data Piece {
  part: Part,
  opening: Text = "",
  name: Text = "",
  value: Text,
  closing: Text = "",
  overrun: Risk = :absent,
  removed: Removals = [],    // What dot segments remove from the value
  wrapper: Wrapper? = none,  // The layer of Proofpoint's that a click on it takes off
  is_sealed: Bool = false,   // Only a version 3 wrapper's path opens its query
}

const slash = ascii_set("/")
pub const either_slash = ascii_set("/\\")
const ampersand = ascii_set("&")
const parameter_openings = ascii_set("?&#")

pub fn Piece.text(self) -> Text {
  claim result == written(self)

  "{@opening}{@name}{@value}{@closing}"
}

pub fn Piece.is_parameter(self) -> Bool {
  not @name.is_empty() or (@part == :query and not without_breaks(@value).is_empty())
}

// A user name is never opened, since an address encoded in it would be shown with a host.
pub fn is_peelable(piece: Piece) -> Bool {
  piece.part is :path | :query | :fragment and not piece.is_sealed
}

pub spec fn written(piece: Piece) -> [u8] {
  piece.opening + piece.name + piece.value + piece.closing
}

pub spec fn rejoined(pieces: [Piece]) -> [u8] {
  opaque
  pieces.flat_map(written)
}

pub spec fn colored(pieces: [Piece], part: Part) -> [u8] {
  opaque
  pieces.flat_map(piece => if piece.part == part { written(piece) } else { [] })
}

// The pieces of each color join into that part of the address.
pub spec fn are_colors_of(pieces: [Piece], address: Address, is_address: Bool) -> Bool {
  colored(pieces, :margin) == address.before + address.after
    and colored(pieces, :scheme) == address.scheme + address.slashes
    and are_host_section_colors(pieces, address, is_address)
    and colored(pieces, :path) == address.path
    and colored(pieces, :query) == address.query
    and colored(pieces, :fragment) == address.fragment
}

spec fn are_host_section_colors(pieces: [Piece], address: Address, is_address: Bool) -> Bool {
  if not is_address { return colored(pieces, :words) == host_section(address) }

  colored(pieces, :user) + colored(pieces, :password) == address.user
    and colored(pieces, :host) == address.host
    and colored(pieces, :port) == address.port
    and colored(pieces, :words).is_empty()
}

spec fn is_one_color(pieces: [Piece], part: Part, text: [u8]) -> Bool {
  every other: Part {
    colored(pieces, other) == if other == part { text } else { [] }
  }
}

proof fn pieces_join(first: [Piece], second: [Piece]) {
  about rejoined(first + second)
  claim rejoined(first + second) == rejoined(first) + rejoined(second)
}

proof fn colors_join(first: [Piece], second: [Piece], part: Part) {
  about colored(first + second, part)
  claim colored(first + second, part) == colored(first, part) + colored(second, part)
}

pub spec fn differ_only_in_marks(first: [Piece], second: [Piece]) -> Bool {
  first.size == second.size and every at, piece in first {
    piece == Piece {
      ..second[at],
      overrun: piece.overrun,
      removed: piece.removed,
      wrapper: piece.wrapper,
      is_sealed: piece.is_sealed,
    }
  }
}

pub proof fn marks_change_no_color(first: [Piece], second: [Piece]) {
  require differ_only_in_marks(first, second)
  claim rejoined(first) == rejoined(second)
  claim every part: Part { colored(first, part) == colored(second, part) }

  if first.size > 0 {
    marks_change_no_color(first[1..], second[1..])
    prove first == [first[0]] + first[1..] and second == [second[0]] + second[1..]
  }
}

pub fn pieces_of(address: Address, is_address: Bool = true) -> List<Piece> {
  claim rejoined(result) == joined(address)
  claim every piece in result {
    if piece.part == :host { written(piece) == address.host }
  }

  claim every piece in result {
    if piece.part == :query { is_uncut(written(piece), ampersand) }
  }

  claim are_colors_of(result, address, is_address)
  claim is_address
    or every piece in result { piece.part is not (:user | :password | :host | :port) }

  whole(:margin, address.before)
    + scheme_pieces(address)
    + host_section_pieces(address, is_address)
    + path_pieces(address)
    + parameters(:query, address.query)
    + fragment_pieces(address.fragment)
    + whole(:margin, address.after)
}

fn whole(part: Part, text: Str) -> List<Piece> {
  claim rejoined(result) == text
  claim every piece in result { piece.part == part and written(piece) == text }
  claim is_one_color(result, part, text)

  if text.is_empty() { [] } else { [Piece { part, value: text }] }
}

fn scheme_pieces(address: Address) -> List<Piece> {
  claim rejoined(result) == address.scheme + address.slashes
  claim every piece in result { piece.part == :scheme }
  claim is_one_color(result, :scheme, address.scheme + address.slashes)

  if address.scheme.is_empty() and address.slashes.is_empty() { return [] }
  [Piece { part: :scheme, value: address.scheme, closing: address.slashes }]
}

fn host_section_pieces(address: Address, is_address: Bool) -> List<Piece> {
  if not is_address {
    return whole(:words, address.user + address.host + address.port)
  }

  user_pieces(address.user) + whole(:host, address.host) + whole(:port, address.port)
}

fn user_pieces(user: Str) -> List<Piece> {
  claim rejoined(result) == user
  claim every piece in result { piece.part is :user | :password }
  claim colored(result, :user) + colored(result, :password) == user
  claim every part: Part {
    part is :user | :password or colored(result, part).is_empty()
  }

  credentials = user.strip_suffix("@") else return whole(:user, user)
  (name, some(password)) =
    credentials.cut(':') else return [Piece { part: :user, value: credentials, closing: "@" }]

  whole(:user, name) + [Piece { part: :password, opening: ":", value: password, closing: "@" }]
}

fn path_pieces(address: Address) -> List<Piece> {
  claim rejoined(result) == address.path
  claim every piece in result { piece.part == :path }
  claim is_one_color(result, :path, address.path)

  if not address.has_segments() { return whole(:path, address.path) }

  slashes = if address.kind().is_special() { either_slash } else { slash }
  (path, link) = cut_at(address.path, v3_start(address) else embedded_link_start(address.path))
  segments = cut_before(:path, path, slashes)
  if link.is_empty() { segments } else { segments + [read_piece(:path, link)] }
}

// Archives and proxies end their path with another address, which is kept in one piece.
fn embedded_link_start(path: Str) -> Int {
  segments = path.split('/').list()
  names = segments.map(segment => without_breaks(segment).lower_ascii())
  for at in 1..names.size - 2 {
    if names[at] is "http:" | "https:" and names[at + 1].is_empty() {
      return segments[..at].join("/").size
    }
  }

  path.size
}

// Apps keep parameters in the fragment too, as in "#token=1&state=2" or "#/login?next=3".
fn fragment_pieces(fragment: Str) -> List<Piece> {
  claim rejoined(result) == fragment
  claim every piece in result { piece.part == :fragment }
  claim is_one_color(result, :fragment, fragment)

  first_name = fragment[..name_size(fragment)]
  start = if first_name.is_empty() { fragment.size } else { first_name.bytes.find('?') else 0 }
  (route, rest) = cut_at(fragment, start)
  found = parameters(:fragment, rest)
  if route.is_empty() { found } else { [read_piece(:fragment, route)] + found }
}

// Returns one piece for each parameter, in the order written, even if its name is a repeat.
pub fn parameters(part: Part, text: Str) -> List<Piece> {
  claim rejoined(result) == text
  claim every piece in result { piece.part == part }
  claim is_one_color(result, part, text)
  claim every piece in result {
    every at, c in written(piece) { at == 0 or c != '&' }
  }

  claim every at in 1..result.size { written(result[at]).first() == '&' }

  cut_before(part, text, ampersand)
}

// Cuts `text` before each separator, so that "/a/b" gives "/a" and "/b".
fn cut_before(part: Part, text: Str, separators: AsciiSet) -> List<Piece> {
  claim rejoined(result) == text
  claim every piece in result { piece.part == part and is_uncut(written(piece), separators) }
  claim every at in 1..result.size { written(result[at]).first() is some(c) and separators.has(c) }

  var pieces = List<Piece>(), start = 0
  for at, c in text.bytes {
    invariant 0 <= start <= at and rejoined(pieces) == text.bytes[..start]
    invariant is_uncut(text.bytes[start..at], separators)
    invariant pieces.is_empty() or (start < at and separators.has(text[start]))
    invariant every done in 1..pieces.size {
      written(pieces[done]).first() is some(c) and separators.has(c)
    }

    if at > start and separators.has(c) {
      pieces.push(read_piece(part, text[start..at]))
      start = at
    }
  }

  if start < text.size { pieces.push(read_piece(part, text[start..])) }
  pieces
}

spec fn is_uncut(run: [u8], separators: AsciiSet) -> Bool {
  every at in 1..run.size { not separators.has(run[at]) }
}

fn read_piece(part: Part, text: Str) -> Piece {
  claim written(result) == text and result.part == part

  // The name ends at the first equals sign, and all that follows is the value.
  claim result.opening.size <= 1 and result.closing.is_empty()
  claim every at, c in result.name.bytes { (c == '=') == (at == result.name.size - 1) }

  openings = if part == :path { either_slash } else { parameter_openings }
  (opening, rest) = cut_at(text, min(1, text.bytes.skip(0, openings)))
  (name, value) = cut_at(rest, if part == :path { 0 } else { name_size(rest) })
  Piece { part, opening, name, value }
}

// In "?https://a.example/?b=c" the equals sign belongs to the inner address, so there's no name.
// Nor is there if it pads a link that's in Base64.
fn name_size(pair: Str) -> Int {
  equals = pair.bytes.find('=') else return 0
  if without_breaks(pair[..equals]).contains("://") { return 0 }
  if base64.peel(without_escapes(without_breaks(pair))) is none { equals + 1 } else { 0 }
}
