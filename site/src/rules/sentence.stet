// Finds where a link begins and ends among other words.

const closing_marks = ascii_set(".,;:!?)")

// Says whether a link begins at this byte.
pub fn begins_link(text: Str, at: Int) -> Bool {
  require 0 <= at < text.size

  rest = text.bytes[at..]
  if not rest.starts_with_no_case_ascii("http://")
      and not rest.starts_with_no_case_ascii("https://") {
    return false
  }

  var before = text[..at]
  before.next_back() is some(c) and (c.is_space() or c is '<' | '(' | '"' | '“')
}

// Says whether the character that begins at this byte is one that no link runs past.
pub fn stops_link(text: Str, at: Int) -> Bool {
  text.bytes.decode_char(at) is some((c, _)) and (c.is_space() or c is '<' | '>' | '"' | '”')
}

// Returns where the first link at or after `from` begins.
pub fn link_start(text: Str, from: Size) -> Size? {
  for at in from..text.size {
    if begins_link(text, at) { return at }
  }

  none
}

pub fn link_end(text: Str, start: Size) -> Size {
  require start <= text.size

  var stop = start
  while stop < text.size and not stops_link(text, stop) { stop += 1 }
  start + text[start..stop].trim_end_chars(closing_marks).size
}

// Says whether a host section that's open at `from` would come to an at sign within the same word.
pub fn runs_on_to_at_sign(text: Str, from: Size) -> Bool {
  for at in from..text.size {
    if text[at] == '@' { return true }
    if text[at] is '/' | '\\' | '?' | '#' or is_space_at(text, at) { break }
  }

  false
}

fn is_space_at(text: Str, at: Int) -> Bool {
  text.bytes.decode_char(at) is some((c, _)) and c.is_space()
}
