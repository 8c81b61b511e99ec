// Finds where a link begins and ends in a message, which is text with other words round the link.
import ./section { web_section_ends }

const closing_marks = ascii_set(".,;:!?)")

// Unicode's White_Space
spec fn is_white_space(code: Int) -> Bool {
  code is 9..=13 | 0x20 | 0x85 | 0xa0 | 0x1680 | 0x2000..=0x200a | 0x2028 | 0x2029 | 0x202f | 0x205f
    | 0x3000
}

// Returns the character that begins at this byte, if one does.
spec fn code_at(text: [u8], at: Int) -> Int? {
  if 0 <= at < text.size and utf8_whole(text, at) { utf8_point(text, at) } else { none }
}

pub spec fn is_start(text: [u8], at: Int) -> Bool {
  0 <= at < text.size
    and (text[at..].starts_with_no_case_ascii("http://")
      or text[at..].starts_with_no_case_ascii("https://"))
    and any last in 0..at {
      last + utf8_width(text[last]) == at and is_opening(text, last)
    }
}

spec fn is_opening(text: [u8], at: Int) -> Bool {
  code_at(text, at) is some(code) and (is_white_space(code) or code is '<' | '(' | '[' | '"' | '“')
}

spec fn is_stop(text: [u8], start: Int, at: Int) -> Bool {
  code_at(text, at) is some(code)
    and (is_white_space(code)
      or code is '<' | '>' | '"' | '”'
      or (code == ']' and text.get(start - 1) == '['))
}

pub spec fn is_gap(text: [u8], at: Int) -> Bool {
  code_at(text, at) is some(code) and (is_white_space(code) or code == '<')
}

spec fn is_closing_mark(c: u8) -> Bool { c is '.' | ',' | ';' | ':' | '!' | '?' | ')' }

pub spec fn has_no_start(text: [u8], from: Int, to: Int) -> Bool {
  every at in from..to { not is_start(text, at) }
}

pub spec fn has_start_after_gap(text: [u8], from: Size) -> Bool {
  any gap in from..text.size { is_gap(text, gap) and not has_no_start(text, gap, text.size) }
}

// The link runs up to the first stop, less all the closing marks before that.
pub spec fn is_end(text: [u8], start: Int, end: Int) -> Bool {
  0 <= start <= end <= text.size
    and (end == start or not is_closing_mark(text[end - 1]))
    and any stop in end..=text.size {
      (stop == text.size or is_stop(text, start, stop))
        and (every at in start..stop { not is_stop(text, start, at) })
        and every at in end..stop { is_closing_mark(text[at]) }
    }
}

pub spec fn has_at_sign_in_word(text: [u8], from: Size) -> Bool {
  any at_sign in from..text.size {
    (text[at_sign] == '@' or text[at_sign..].starts_with("%40"))
      and every at in from..at_sign { not is_white_space_at(text, at) }
  }
}

// A browser reads a host section on through white space.
pub spec fn has_at_sign_in_section(text: [u8], from: Size) -> Bool {
  any at_sign in from..text.size {
    text[at_sign] == '@' and every at in from..at_sign { text[at] is not ('/' | '\\' | '?' | '#') }
  }
}

spec fn is_white_space_at(text: [u8], at: Int) -> Bool {
  code_at(text, at) is some(code) and is_white_space(code)
}

fn begins_link(text: Str, at: Int) -> Bool {
  require 0 <= at < text.size
  claim result == is_start(text, at)

  rest = text.bytes[at..]
  if not rest.starts_with_no_case_ascii("http://")
      and not rest.starts_with_no_case_ascii("https://") {
    return false
  }

  var before = text[..at]
  before.next_back() is some(c) and (c.is_space() or c is '<' | '(' | '[' | '"' | '“')
}

// Says whether the character that begins at this byte ends the link that begins at `start`.
fn stops_link(text: Str, start: Size, at: Int) -> Bool {
  claim result == is_stop(text, start, at)

  (c, _) = text.bytes.decode_char(at) else return false
  c.is_space() or c is '<' | '>' | '"' | '”' or (c == ']' and text.get(start - 1) == '[')
}

// Returns where the first link at or after `from` begins.
pub fn link_start(text: Str, from: Size) -> Size? {
  claim if result is some(start) { from <= start and is_start(text, start) }
  claim has_no_start(text, from, result else text.size)

  for at in from..text.size {
    if begins_link(text, at) { return at }
  }

  none
}

pub fn link_end(text: Str, start: Size) -> Size {
  require start <= text.size
  claim is_end(text, start, result)

  var stop = start
  while stop < text.size and not stops_link(text, start, stop) { stop += 1 }
  start + text[start..stop].trim_end_chars(closing_marks).size
}

// Returns where the first white space or `<` at or after `from` is, or else the end of the text.
pub fn next_gap(text: Str, from: Size) -> Size {
  require from <= text.size
  claim from <= result <= text.size and (result == text.size or is_gap(text, result))
  claim every at in from..result { not is_gap(text, at) }

  var gap = from
  while gap < text.size and text[gap] != '<' and not is_space_at(text, gap) { gap += 1 }
  gap
}

pub fn word_runs_on_to_at_sign(text: Str, from: Size) -> Bool {
  claim result == has_at_sign_in_word(text, from)

  for at in from..text.size {
    if text[at] == '@' or text.bytes[at..].starts_with("%40") { return true }
    if is_space_at(text, at) { break }
  }

  false
}

// Says whether a host section that's open at `from` would come to an at sign, however far on.
pub fn section_runs_on_to_at_sign(text: Str, from: Size) -> Bool {
  claim result == has_at_sign_in_section(text, from)

  for at in from..text.size {
    if text[at] == '@' { return true }
    if web_section_ends.has(text[at]) { break }
  }

  false
}

fn is_space_at(text: Str, at: Int) -> Bool {
  text.bytes.decode_char(at) is some((c, _)) and c.is_space()
}
