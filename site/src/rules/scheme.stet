// The scheme is the word before the first colon. It decides how the rest of an address is read.
import ./section { section_ends }

// A `network` scheme is one that browsers always read a host from, however few slashes it has.
pub type Scheme = missing | http | https | network | file | script | content | mail | phone | other

const scheme_bytes = ascii_set_where(c => {
  c is 'a'..='z' | 'A'..='Z' | '0'..='9' | '+' | '-' | '.' | '\t' | '\n' | '\r'
})

table scheme_named(name: Str) -> Scheme {
  ""                         => :missing
  "http"                     => :http
  "https"                    => :https
  "ftp" or "ws" or "wss"     => :network
  "file"                     => :file
  "javascript" or "vbscript" => :script
  "data"                     => :content
  "mailto"                   => :mail
  "tel" or "sms"             => :phone
  else                       => :other
}

// Reads a scheme as it was written, such as "HTTPS:".
pub fn Scheme.read(written: Str) -> Scheme {
  claim if written == "https:" { result == :https }
  claim if written == "http:" { result == :http }

  scheme_named(scheme_name(written))
}

pub fn scheme_name(written: Str) -> Text { without_breaks(written).trim_suffix(":").lower_ascii() }

// Under what the URL Standard calls a special scheme, a backslash counts as a slash. An address
// with no scheme is read as a web address.
pub fn Scheme.is_special(self) -> Bool { self is :missing | :http | :https | :network | :file }

pub spec fn unbroken(text: [u8]) -> [u8] { text.filter(c => c is not ('\t' | '\n' | '\r')) }

// Browsers drop tabs and line breaks wherever they are in an address.
pub fn without_breaks(text: Str) -> Text {
  claim result == unbroken(text)

  proof breaks_are_replaced(text)
  text.replace("\t", "").replace("\n", "").replace("\r", "")
}

proof fn breaks_are_replaced(text: [u8]) {
  claim text.replace("\t", "").replace("\n", "").replace("\r", "") == unbroken(text)

  replacing_filters(text, "\t")
  replacing_filters(text.replace("\t", ""), "\n")
  replacing_filters(text.replace("\t", "").replace("\n", ""), "\r")
  breaks_are_filtered(text)
}

proof fn breaks_are_filtered(text: [u8]) {
  claim text.filter(c => c != '\t').filter(c => c != '\n').filter(c => c != '\r') == unbroken(text)

  if text.size > 0 { breaks_are_filtered(text[1..]) }
}

proof fn replacing_filters(text: [u8], dropped: [u8]) {
  require dropped.size == 1
  decreases text.size
  claim text.replace(dropped, "") == text.filter(c => c != dropped[0])

  if text.find_bytes(dropped) is some(at) {
    replacing_filters(text[at + 1..], dropped)
    prove text == text[..at] + dropped + text[at + 1..]
    prove every c in text[..at] { c != dropped[0] }
  }
}

pub spec fn is_scheme(text: [u8]) -> Bool {
  text.size > 1 and text[text.size - 1] == ':' and every c in text[..text.size - 1] {
    c is 'a'..='z' | 'A'..='Z' | '0'..='9' | '+' | '-' | '.' | '\t' | '\n' | '\r'
  }
}

// Returns the size of the scheme that begins `text`, with its colon, or 0 if there is none.
pub fn scheme_size(text: Str) -> Int {
  claim 0 <= result <= text.size
  claim result == 0 or is_scheme(text.bytes[..result])
  claim if text.starts_with("https://") { result == "https:".size }
  claim if text.starts_with("http://") { result == "http:".size }

  colon = text.bytes.skip(0, scheme_bytes)
  prove if text.starts_with("https://") { colon == 5 and text.bytes[..colon] == "https" }
  prove if text.starts_with("http://") { colon == 4 and text.bytes[..colon] == "http" }
  if text.get(colon) != ':' or text[0] is not ('a'..='z' | 'A'..='Z') { return 0 }
  if is_bare_host(text[..colon], without_breaks(text[colon + 1..])) { 0 } else { colon + 1 }
}

// Strictly, "example.com:8080" and "localhost:3000" begin with schemes, but nobody means that.
fn is_bare_host(name: Str, after_colon: Str) -> Bool {
  if Scheme.read(name) != :other or after_colon.starts_with("/") { return false }

  (port, _) = after_colon.cut_in(section_ends)
  name.has('.') or (1 <= port.size <= 5 and port.bytes.all(c => c.is_digit()))
}
