// Proofpoint's escapes are percent escapes in another spelling. A wrapper respells them, so that
// the rules on at signs and dot segments, which follow percent escapes, hold for its layer too.
import url
import ./dots { Removals }
import ./encoding { Encoding }

// A wrapper that's cut short or damaged has no `encoding`, and so nothing to respell. `starred` has
// the bytes that version 3's stars stand for, and `removed` is about the respelled text.
pub type Wrapper {
  pub readonly encoding: Encoding?,
  pub readonly written: Text,
  starred: List<u8> = [],
  pub readonly respelled: Text,
  pub readonly removed: Removals,
}
  // One round of percent decoding takes off the wrapper's layer, and decodes nothing else.
  claim match @encoding {
    some(:proofpoint_v2) => url.percent_decode_spec(@respelled) == v2_decoded(@written)
    some(:proofpoint_v3) => url.percent_decode_spec(@respelled) == v3_decoded(@written, @starred)
      and bytes_needed(@written) == @starred.size
    some(_) => false
    none => @respelled == @written
  }

// A byte of the unwrapped text. `source` is where the written text has it, or its escape.
data Unit { byte: u8, source: Size, is_escaped: Bool }

const hex_digits = "0123456789ABCDEF"

spec fn v2_decoded(text: [u8]) -> [u8] {
  decreases text.size

  first = text.first() else return []
  if first == '-' and text.size >= 3 and hex_byte(text[1], text[2]) is some(byte) {
    return [byte] + v2_decoded(text[3..])
  }

  [if first == '_' { '/' } else { first }] + v2_decoded(text[1..])
}

// Returns how many bytes the stars that begin `text` stand for, and the text after those stars.
spec fn first_stars(text: [u8]) -> (Int, [u8]) {
  require text.size > 0

  if text.size >= 3 and text[1] == '*' and run_size(text[2]) is some(size) {
    (size, text[3..])
  } else {
    (1, text[1..])
  }
}

spec fn bytes_needed(text: [u8]) -> Int {
  decreases text.size
  claim result >= 0

  first = text.first() else return 0
  if first != '*' { return bytes_needed(text[1..]) }

  (count, rest) = first_stars(text)
  count + bytes_needed(rest)
}

spec fn v3_decoded(text: [u8], starred: [u8]) -> [u8] {
  decreases text.size

  first = text.first() else return []
  if first != '*' { return [first] + v3_decoded(text[1..], starred) }

  (count, rest) = first_stars(text)
  if count > starred.size { return [] }
  starred[..count] + v3_decoded(rest, starred[count..])
}

// Here and in `v3`, `removed` is about the written text.
pub fn Wrapper.v2(written: Str, removed: Removals) -> Wrapper {
  units = v2_units(written)
  Wrapper {
    encoding: :proofpoint_v2,
    written,
    respelled: respell(units),
    removed: respell_removals(units, removed),
  }
}

pub fn Wrapper.v3(written: Str, starred: [u8], removed: Removals) -> Wrapper? {
  claim (result is not none) == (bytes_needed(written) == starred.size)

  units = try v3_units(written, starred)
  Wrapper {
    encoding: :proofpoint_v3,
    written,
    starred,
    respelled: respell(units),
    removed: respell_removals(units, removed),
  }
}

pub fn Wrapper.damaged(written: Str) -> Wrapper {
  Wrapper { encoding: none, written, respelled: written, removed: [] }
}

fn v2_units(text: [u8]) -> List<Unit> {
  claim result.map(unit => unit.byte) == v2_decoded(text)

  var units = List<Unit>(), at = 0
  while at < text.size {
    invariant v2_decoded(text) == units.map(unit => unit.byte) + v2_decoded(text[at..])

    if text[at..] is ['-', high, low, ..] and hex_byte(high, low) is some(byte) {
      units.push(Unit { byte, source: at, is_escaped: true })
      at += 3
    } else {
      is_slash = text[at] == '_'
      units.push(Unit {
        byte: if is_slash { '/' } else { text[at] },
        source: at,
        is_escaped: is_slash,
      })

      at += 1
    }
  }

  units
}

fn hex_byte(high: u8, low: u8) -> u8? { u8(16 * (try high.to_digit(16)) + (try low.to_digit(16))) }

// Returns none unless the stars use up the bytes exactly.
fn v3_units(text: [u8], starred: [u8]) -> List<Unit>? {
  claim (result is not none) == (bytes_needed(text) == starred.size)
  claim if result is some(units) { units.map(unit => unit.byte) == v3_decoded(text, starred) }

  var units = List<Unit>(), at = 0, used = 0
  while at < text.size {
    invariant bytes_needed(text) == used + bytes_needed(text[at..])
    invariant v3_decoded(text, starred)
      == units.map(unit => unit.byte) + v3_decoded(text[at..], starred[used..])

    if text[at] != '*' {
      units.push(Unit { byte: text[at], source: at, is_escaped: false })
      at += 1
      continue
    }

    run = if text[at..] is [_, '*', mark, ..] { run_size(mark) } else { none }
    bytes = try starred.slice(used, used + (run else 1))
    units.append(bytes.map(byte => Unit { byte, source: at, is_escaped: true }))
    used += bytes.size
    at += if run is none { 1 } else { 3 }
  }

  if used == starred.size { units } else { none }
}

fn run_size(mark: u8) -> Int? {
  match mark {
    'A'..='Z' => 2 + Int(mark - 'A')
    'a'..='z' => 28 + Int(mark - 'a')
    '0'..='9' => 54 + Int(mark - '0')
    '-' => 64
    '_' => 65
    else => none
  }
}

// A percent sign is escaped even if it stands for itself, since it belongs to a later layer.
fn Unit.needs_escape(self) -> Bool { @is_escaped or @byte == '%' }

fn respell(units: [Unit]) -> Text {
  claim url.percent_decode_spec(result) == units.map(unit => unit.byte)

  var text = List<u8>()
  for at, unit in units {
    invariant text == units[..at].flat_map(spelling)

    if unit.needs_escape() {
      text.extend(['%', hex_digits[unit.byte / 16], hex_digits[unit.byte % 16]])
    } else {
      text.push(unit.byte)
    }
  }

  proof spelling_decodes(units)
  text.utf8() else panic("only whole characters are left unescaped")
}

spec fn spelling(unit: Unit) -> [u8] {
  if unit.needs_escape() {
    ['%', hex_digits[unit.byte / 16], hex_digits[unit.byte % 16]]
  } else {
    [unit.byte]
  }
}

proof fn spelling_decodes(units: [Unit]) {
  claim url.percent_decode_spec(units.flat_map(spelling)) == units.map(unit => unit.byte)

  if units.size > 0 {
    spelling_decodes(units[1..])
    prove units == [units[0]] + units[1..]
    prove units.flat_map(spelling) == spelling(units[0]) + units[1..].flat_map(spelling)
  }
}

fn respell_removals(units: [Unit], removed: Removals) -> Removals {
  if not removed.has(true) { return [] }

  var respelled: Removals = []
  for unit in units {
    respelled.grow_by(if unit.needs_escape() { 3 } else { 1 }, removed.get(unit.source) == true)
  }

  respelled
}
