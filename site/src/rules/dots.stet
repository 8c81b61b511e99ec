// Finds the text that a browser removes from a path as it works out the dot segments.
import ./address { Address, split }
import ./pieces { Piece, differ_only_in_marks, either_slash }
import ./scheme { unbroken, without_breaks }

// Says of each byte of a text whether it's removed. Tabs and line breaks aren't counted, and the
// bytes past the end of the list all stay.
pub type Removals = List<Bool>

pub table Segment | descent: Int {
  ordinary        | 1
  one_dot         | 0
  two_dots        | -1
}

pub fn Segment.read(written: Str) -> Segment {
  match written.lower_ascii().replace("%2e", ".") {
    "." => :one_dot
    ".." => :two_dots
    else => :ordinary
  }
}

// Returns some of the address's path, with a slash wherever a browser would cut it.
pub fn as_read(address: Address, path: Str) -> Text {
  unbroken = without_breaks(path)
  if address.kind().is_special() { return unbroken.replace(`\`, "/") }
  unbroken.split('/').list().map(segment => cut_after_dots(segment)).join("/")
}

// Chromium lets a backslash end a dot segment under any scheme, though the URL Standard doesn't.
fn cut_after_dots(segment: Str) -> Text {
  parts = segment.split('\\').list()
  dots = parts.find_where(part => Segment.read(part) == :ordinary) else return parts.join("/")
  parts[..dots].map(part => "{part}/").join("") + parts[dots..].join(`\`)
}

pub fn has_dot_segment(path: Str) -> Bool {
  path.split('/').list().any(segment => Segment.read(segment) != :ordinary)
}

// Adds what an address's own path removes to what the paths round it have, which is `outer`.
pub fn removed_from(text: Str, address: Address, outer: Removals) -> Removals {
  var removals = removed_by_path(address)
  if not outer.has(true) { return removals }

  // A site is given the address without the text that's gone, and may then cut it in other places.
  bytes = without_breaks(text).into_bytes()
  removals.grow_by(bytes.size - removals.size, false)
  var kept = List<Int>()
  for at in 0..bytes.size {
    if outer.get(at) == true { removals[at] = true } else { kept.push(at) }
  }

  for at, is_removed in removed_by_path(split(kept.map(place => bytes[place]).utf8_lossy())) {
    if is_removed { removals[kept[at]] = true }
  }

  removals
}

// Gives each piece its own value's share of an address's removals.
pub fn with_removals(take pieces: List<Piece>, removals: Removals) -> List<Piece> {
  claim differ_only_in_marks(result, pieces)

  var start = 0
  for at in 0..pieces.size {
    if start >= removals.size { break }
    value_start = start + without_breaks(pieces[at].opening + pieces[at].name).size
    pieces[at].removed = share_of(removals, value_start, without_breaks(pieces[at].value).size)
    start += without_breaks(pieces[at].text()).size
  }

  pieces
}

// Returns the share of an address's removals that's about the text after the `start` of its path.
pub fn removed_after(address: Address, start: Str, removals: Removals) -> Removals {
  share_of(removals, path_start(address) + start.size, removals.size)
}

pub fn share_of(removals: Removals, start: Size, size: Size) -> Removals {
  removals[min(start, removals.size)..min(start + size, removals.size)]
}

pub spec fn keeps_host(address: Address, removals: Removals) -> Bool {
  start = unbroken(address.before + address.scheme + address.slashes + address.user).size
  every at in start..start + unbroken(address.host).size { removals.get(at) != true }
}

pub fn removes_host(address: Address, removals: Removals) -> Bool {
  claim result or keeps_host(address, removals)
  claim if result and unbroken(address.host).first() is some(c) and c is not ('/' | '\\') {
    not keeps_host(address, removals)
  }

  if address.slashes.is_empty() and address.host.is_empty() { return false }

  // The note on "hxxps:///a.example" would find a host after the spare slash.
  lead = without_breaks(address.host + address.path).bytes.skip(0, either_slash)
  size = max(without_breaks(address.host).size, lead + 1)
  share_of(removals, without_breaks(before_host(address)).size, size).has(true)
}

// A segment goes together with the slash before it.
fn removed_by_path(address: Address) -> Removals {
  path = as_read(address, address.path)
  if not address.has_segments() or not has_dot_segment(path) { return [] }

  segments = path.split('/').list()
  var removals = List.filled(path_start(address), false)
  for at, is_removed in removed_segments(segments.map(segment => Segment.read(segment))) {
    removals.grow_by(segments[at].size + (if at == 0 { 0 } else { "/".size }), is_removed)
  }

  removals
}

fn path_start(address: Address) -> Size {
  without_breaks(before_host(address) + address.host + address.port).size
}

fn before_host(address: Address) -> Text {
  address.before + address.scheme + address.slashes + address.user
}

// At some point, these segments have gone up this many more times than they've gone down.
spec fn climb_by(segments: [Segment], levels: Int) -> Bool {
  any end in 0..=segments.size { segments[..end].sum(it => it.descent) <= -levels }
}

proof fn climb_after_first(segments: [Segment], levels: Int) {
  require segments.size > 0
  claim climb_by(segments, levels)
    == (levels <= 0 or climb_by(segments[1..], levels + segments[0].descent))

  prove segments[..0].sum(it => it.descent) == 0
}

fn removed_segments(segments: [Segment]) -> List<Bool> {
  claim result.size == segments.size
  claim every at, segment in segments {
    result[at] == (segment != :ordinary or climb_by(segments[at + 1..], 1))
  }

  var removed = List.filled(segments.size, false), climbs = 0
  for at in reverse 0..segments.size {
    // `climbs` is the highest that the later segments ever get above where they start.
    invariant every levels: Int { climb_by(segments[at..], levels) == (levels <= climbs) }

    removed[at] = segments[at] != :ordinary or climbs > 0
    climbs = max(0, climbs - segments[at].descent)
    prove every levels: Int { climb_by(segments[at..], levels) == (levels <= climbs) } by {
      climb_after_first(segments[at..], levels)
    }
  }

  removed
}
