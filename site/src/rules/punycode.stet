// Punycode (RFC 3492) spells a label of an international host name in ASCII, so that "münchen"
// becomes "mnchen-3ya". The ASCII letters come first, and then numbers that insert the others.

const base = 36
const first_bias = 72
const first_code = 128
const max_number = 1 << 50  // Reading one more digit can't overflow.
const digits = "abcdefghijklmnopqrstuvwxyz0123456789"

pub fn encode(label: Str) -> Text {
  chars = label.char_list()
  var encoded = Text.from_chars(chars.filter(c => Int(c) < first_code))
  ascii_count = encoded.size
  if ascii_count > 0 { encoded.push('-') }

  var placed = ascii_count, code = first_code, delta = 0, bias = first_bias
  while chars.filter(c => Int(c) >= code).min() is some(next) {
    delta += (Int(next) - code) * (placed + 1)
    for c in chars {
      if c < next { delta += 1 }
      if c != next { continue }
      write_number(edit encoded, delta, bias)
      bias = adapt(delta, placed + 1, placed == ascii_count)
      delta = 0
      placed += 1
    }

    delta += 1
    code = Int(next) + 1
  }

  encoded
}

// Returns none unless `encoded` is Punycode in lowercase.
pub fn decode(encoded: Str) -> Text? {
  if not encoded.bytes.is_ascii() { return none }

  (letters, numbers) = match encoded.cut_last('-') {
    (before, some(after)) if not before.is_empty() => (before, after)
    else => ("", encoded)
  }

  var chars = letters.char_list(), at = 0, code = first_code, place = 0, bias = first_bias
  while at < numbers.size {
    delta = try read_number(numbers, edit at, bias)
    bias = adapt(delta, chars.size + 1, chars.size == letters.size)
    code += (place + delta) / (chars.size + 1)
    place = (place + delta) % (chars.size + 1)
    chars.insert(place, try Char.of(try u32.of(code)))
    place += 1
  }

  Text.from_chars(chars)
}

fn write_number(edit encoded: Text, number: Int, bias: Int) {
  var rest = number, position = 1
  while rest >= threshold(position, bias) {
    least = threshold(position, bias)
    encoded.push_char(Char(digits[least + (rest - least) % (base - least)]))
    rest = (rest - least) / (base - least)
    position += 1
  }

  encoded.push_char(Char(digits[rest]))
}

fn read_number(text: Str, edit at: Int, bias: Int) -> Int? {
  var number = 0, weight = 1, position = 1
  loop {
    digit = try digits.bytes.find(try text.get(at))
    at += 1
    number += digit * weight
    if number > max_number { return none }
    if digit < threshold(position, bias) { return number }
    weight *= base - threshold(position, bias)
    position += 1
  }
}

// A digit below the threshold for its position is the last of its number.
fn threshold(position: Int, bias: Int) -> Int { (position * base - bias).clamp(1, 26) }

// This follows section 6.1 of the RFC, which gives its numbers.
fn adapt(delta: Int, char_count: Int, is_first: Bool) -> Int {
  var scaled = if is_first { delta / 700 } else { delta / 2 }
  scaled += scaled / char_count

  var bias = 0
  while scaled > 455 {
    scaled /= base - 1
    bias += base
  }

  bias + base * scaled / (scaled + 38)
}
