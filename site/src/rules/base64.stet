// Finds the links that are hidden in Base64. Most tokens that look like Base64 are ids or
// signatures, which are left alone.
import codec
import ./percent { without_escapes }

const alphabet = ascii_set_where(c => {
  c is 'A'..='Z' | 'a'..='z' | '0'..='9' | '+' | '/' | '-' | '_' | '='
})

const bing_prefix = "a1"

// Base64 of "h", "H" or "%" begins with one of these, and so does Base64 of any of them. That rules
// out most tokens before they're decoded.
const first_digits = ascii_set("aSJYUWV")

pub spec fn is_base64_of(token: [u8], bytes: [u8]) -> Bool {
  digits = if token.starts_with("a1") { token[2..] } else { token }
  codec.base64_decoded_across_lines(digits) is some(decoded) and decoded == bytes
}

// Unlike the library, this refuses line breaks.
pub fn read(text: [u8]) -> List<u8>? {
  if text.skip(0, alphabet) == text.size { codec.from_base64(text) } else { none }
}

// Returns what's under the token, if it's a layer of Base64.
pub fn peel(token: [u8]) -> List<u8>? {
  claim if result is some(inner) { is_base64_of(token, inner) and is_utf8(inner) }
  claim if token.has('%') or token.has('@') { result is none }

  if not first_digits.has(try token.first()) { return none }

  inner = try read_token(token)
  if leads_to_link(inner) { inner } else { none }
}

// Returns what `more` would add to the text under a layer, as far as it's Base64 of UTF-8 text.
pub fn read_on(token: [u8], more: [u8]) -> Text? {
  inner = try peel(token)
  (digits, _) = concat([without_prefix(token), more[..more.skip(0, alphabet)]]).cut('=')
  spare = if digits.size % 4 == 1 { 1 } else { 0 }  // One digit is less than a byte.
  added = (try read(digits[..digits.size - spare]))[inner.size..]
  added[..(added.find_invalid_utf8() else added.size)].utf8_lossy()
}

fn without_prefix(token: [u8]) -> [u8] { token.strip_prefix(bing_prefix) else token }

fn read_token(token: [u8]) -> List<u8>? {
  bytes = try read(without_prefix(token))
  if bytes.utf8() is none { none } else { bytes }
}

fn leads_to_link(text: [u8]) -> Bool {
  var layer = without_escapes(text)
  while not layer.is_empty() {
    if layer.starts_with_no_case_ascii("http://") or layer.starts_with_no_case_ascii("https://") {
      return true
    }

    inner = read_token(layer) else return false
    layer = without_escapes(inner)
  }

  false
}
