// The scheme is the word before the first colon. It decides how the rest of an address is read.

// A `network` scheme is one that browsers always read a host from, however few slashes it has.
pub type Scheme = missing | http | https | network | file | script | content | mail | phone | other

const scheme_bytes = ascii_set_where(c => {
  c is 'a'..='z' | 'A'..='Z' | '0'..='9' | '+' | '-' | '.' | '\t' | '\n' | '\r'
})

table scheme_named(name: Str) -> Scheme {
  ""                         => :missing
  "http"                     => :http
  "https"                    => :https
  "ftp" or "ws" or "wss"     => :network
  "file"                     => :file
  "javascript" or "vbscript" => :script
  "data"                     => :content
  "mailto"                   => :mail
  "tel" or "sms"             => :phone
  else                       => :other
}

// Reads a scheme as it was written, such as "HTTPS:".
pub fn Scheme.read(written: Str) -> Scheme {
  claim if written == "https:" { result == :https }
  claim if written == "http:" { result == :http }

  scheme_named(scheme_name(written))
}

pub fn scheme_name(written: Str) -> Text { without_breaks(written).trim_suffix(":").lower_ascii() }

// Under what the URL Standard calls a special scheme, a backslash counts as a slash. An address
// with no scheme is read as a web address.
pub fn Scheme.is_special(self) -> Bool { self is :missing | :http | :https | :network | :file }

// Browsers drop tabs and line breaks wherever they are in an address.
pub fn without_breaks(text: Str) -> Text {
  claim if not text.has('\t') and not text.has('\n') and not text.has('\r') { result == text }

  text.replace("\t", "").replace("\n", "").replace("\r", "")
}

pub spec fn is_scheme(text: [u8]) -> Bool {
  text.size > 1 and text[text.size - 1] == ':' and every c in text[..text.size - 1] {
    c is 'a'..='z' | 'A'..='Z' | '0'..='9' | '+' | '-' | '.' | '\t' | '\n' | '\r'
  }
}

// Returns the size of the scheme that begins `text`, with its colon, or 0 if there is none.
pub fn scheme_size(text: Str) -> Int {
  claim 0 <= result <= text.size
  claim result == 0 or is_scheme(text.bytes[..result])
  claim if text.starts_with("https://") { result == "https:".size }
  claim if text.starts_with("http://") { result == "http:".size }

  colon = text.bytes.skip(0, scheme_bytes)
  if text.get(colon) != ':' or text[0] is not ('a'..='z' | 'A'..='Z') { return 0 }
  if is_bare_host(text[..colon], without_breaks(text[colon + 1..])) { 0 } else { colon + 1 }
}

// Strictly, "example.com:8080" and "localhost:3000" begin with schemes, but nobody means that.
fn is_bare_host(name: Str, after_colon: Str) -> Bool {
  if Scheme.read(name) != :other or after_colon.starts_with("/") { return false }

  (port, _) = after_colon.cut_in(ascii_set("/?#"))
  name.has('.') or (1 <= port.size <= 5 and port.bytes.all(c => c.is_digit()))
}
