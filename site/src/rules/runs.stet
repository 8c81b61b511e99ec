// Picks out the characters that could mislead a reader, so that the page can mark them.
import unicode
import ./percent { is_escape_at }

// A `foreign` run is outside ASCII. An `invisible` one is a single character, which the page
// labels.
pub type Style = plain | escape | foreign | invisible
pub data Run { style: Style, text: Text }

pub fn runs_of(text: Str) -> List<Run> {
  claim result.flat_map(run => run.text.bytes) == text

  var runs = List<Run>(), start = 0
  while start < text.size {
    // The runs so far spell the text up to `start`.
    invariant 0 <= start <= text.size
      and runs.flat_map(run => run.text.bytes) == text.bytes[..start]

    (style, end) = run_from(text, start)
    runs.push(Run { style, text: text[start..end] })
    start = end
  }

  runs
}

// Returns the style of the run that begins at `start`, and where it ends.
fn run_from(text: Str, start: Int) -> (Style, Int) {
  (style, first_size) = unit_at(text, start)
  var end = start + first_size
  while end < text.size and style != :invisible {
    (next, size) = unit_at(text, end)
    if next != style { break }
    end += size
  }

  (style, end)
}

// Returns the style and the size of the escape or the character at `at`.
fn unit_at(text: Str, at: Int) -> (Style, Int) {
  if is_escape_at(text, at) { return (:escape, 3) }

  (c, size) = text.bytes.decode_char(at) else panic("a run ended inside a character")
  (if is_invisible(c) { :invisible } else if size > 1 { :foreign } else { :plain }, size)
}

pub fn is_invisible(c: Char) -> Bool {
  not unicode.is_printable(c) or unicode.is_default_ignorable(c)
}

pub fn code_of(c: Char) -> Text { "U+{Int(c).hex(4).upper_ascii()}" }

pub fn code_sign(c: Char) -> Text { "‹{code_of(c)}›" }

// Replaces each invisible character with a sign for it, so that none can reorder a sentence.
pub fn made_visible(text: Str) -> Text { text.char_list().map(sign_for).join("") }

fn sign_for(c: Char) -> Text {
  match c {
    '\n' => "↵"
    '\t' => "⇥"
    _ if is_invisible(c) => code_sign(c)
    else => "{c}"
  }
}
