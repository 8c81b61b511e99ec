// Finds and decodes percent escapes, such as "%2F".
import url

pub spec fn decoded(text: [u8], times: Int) -> [u8] {
  if times <= 0 { text } else { url.percent_decode_spec(decoded(text, times - 1)) }
}

pub fn is_escape_at(bytes: [u8], at: Int) -> Bool {
  bytes[at..] is ['%', high, low, ..]
    and high.to_digit(16) is not none
    and low.to_digit(16) is not none
}

pub fn has_escape(bytes: [u8]) -> Bool {
  claim result or url.percent_decode_spec(bytes) == bytes

  for at in 0..bytes.size {
    invariant url.percent_decode_spec(bytes) == bytes[..at] + url.percent_decode_spec(bytes[at..])

    if is_escape_at(bytes, at) { return true }
  }

  false
}

pub fn decode(bytes: [u8]) -> List<u8> {
  claim result == url.percent_decode_spec(bytes)

  proof url.percent_decoded_matches_spec(bytes)
  bytes.percent_decode_lenient()
}

pub fn decode_repeatedly(bytes: [u8], times: Size) -> List<u8> {
  claim result == decoded(bytes, times)

  var layer: List<u8> = bytes
  for done in 0..times {
    invariant layer == decoded(bytes, done)

    layer = decode(layer)
  }

  layer
}

// Takes off every layer of percent encoding, in one pass however many there are.
pub fn without_escapes(text: [u8]) -> List<u8> {
  if not text.has('%') { return text }

  var plain = List<u8>()
  for c in text {
    plain.push(c)
    while plain.size >= 3 and is_escape_at(plain, plain.size - 3) {
      byte = plain[plain.size - 3..].percent_decode_lenient()
      plain.truncate(plain.size - 3)
      plain.append(byte)
    }
  }

  plain
}
