// Sentences quote bits of an address. Those are set between two control characters, which an
// address can't forge, since its own are replaced with signs first.
import ../rules/runs { code_sign, made_visible }

pub data Phrase { text: Text, is_quoted: Bool }

const fence = "\u{1}"
const max_quoted_chars = 90
const max_listed = 6

pub fn quote(text: Str) -> Text { fence + made_visible(shorten(text)) + fence }

// Both ends are kept, since it's the end of a host name that says whose it is.
pub fn shorten(text: Str, max_chars: Int = max_quoted_chars) -> Text {
  if text.char_count() <= max_chars { return text }
  "{text.first_bytes(max_chars / 2)}…{text.last_bytes(max_chars / 2)}"
}

// Writes "a, b and c", or the first few of a long list and how many more there are.
pub fn series(items: [Text]) -> Text {
  if items.size <= 1 { return items.join("") }
  if items.size > max_listed {
    return "{items[..max_listed].join(", ")} and {items.size - max_listed} more"
  }

  "{items[..items.size - 1].join(", ")} and {items[items.size - 1]}"
}

pub fn phrases(prose: Str) -> List<Phrase> {
  var found = List<Phrase>()
  for at, text in prose.split_text(fence) { found.push(Phrase { text, is_quoted: at % 2 == 1 }) }
  found
}

// This is for a heading or a label, which doesn't set its quotations apart.
pub fn unmarked(prose: Str) -> Text { prose.replace(fence, "") }

// In plain text a quotation is set between backticks, so an address's own are replaced with signs.
pub fn plain(prose: Str) -> Text { prose.replace("`", code_sign('`')).replace(fence, "`") }

expect plain("See {quote("a\u{1}b")}.") == "See `a‹U+0001›b`."
expect series(["a"]) == "a" and series(["a", "b", "c"]) == "a, b and c"
expect series(List.filled_by(8, n => "{n}")) == "0, 1, 2, 3, 4, 5 and 2 more"
expect shorten("abcdefg", max_chars: 4) == "ab…fg" and shorten("abcd", max_chars: 4) == "abcd"
