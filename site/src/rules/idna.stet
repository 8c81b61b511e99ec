// Turns a host name into the one that a browser looks up (Unicode's UTS 46). The standard's table
// is worked out here from each character's properties. Its rules for joiners and for right-to-left
// labels are left out, so a few names pass that a browser would refuse.
import unicode
import ./punycode

// For example, `ascii` is "xn--mnchen-3ya.de" where `readable` is "münchen.de".
pub data Name { ascii: Text, readable: Text }

const punycode_prefix = "xn--"
const max_label_chars = 63  // DNS can't look up a longer one.

pub fn Name.read(written: Str) -> Name? {
  is_plain = is_plain_ascii(written)
  var ascii = List<Text>(), readable = List<Text>()
  for label in normalize(written).split('.') {
    // Chromium looks up an ASCII name even if its Punycode is nonsense.
    letters = letters_of(label)
    if letters is none and not is_plain { return none }
    ascii.push(
      if label.bytes.is_ascii() { label } else { punycode_prefix + punycode.encode(label) }
    )
    readable.push(letters else label)
  }

  Name { ascii: ascii.join("."), readable: readable.join(".") }
}

pub fn Name.is_international(self) -> Bool { @ascii != @readable }

fn letters_of(label: Str) -> Text? {
  letters: Text = if label.strip_prefix(punycode_prefix) is some(encoded) {
    try decode_label(encoded)
  } else {
    label
  }

  if is_valid_label(letters) { letters } else { none }
}

fn decode_label(encoded: Str) -> Text? {
  letters = try punycode.decode(encoded)
  if letters.bytes.is_ascii() or normalize(letters) != letters { none } else { letters }
}

pub fn normalize(name: Str) -> Text {
  // Every parameter's value is tried as a host, however long it is, so this case has to be quick.
  if is_plain_ascii(name) { return name.lower_ascii() }
  unicode.nfc(name.char_list().map(map_char).join(""))
}

fn is_plain_ascii(name: Str) -> Bool { name.bytes.all(c => c is ' '..='~') }

fn map_char(c: Char) -> Text {
  match c {
    '.' | '。' | '．' | '｡' => "."
    'ß' | 'ẞ' => "ß"
    'ς' | '\u{200c}' | '\u{200d}' => "{c}"
    _ if c.is_unsafe_to_print() => "\u{fffd}"
    _ if unicode.is_default_ignorable(c) => ""
    else => {
      // A character such as ⒈ may not smuggle in a dot.
      unicode.nfkc(unicode.fold_full(unicode.nfkc("{c}"))).replace(".", "\u{fffd}")
    }
  }
}

fn is_valid_label(label: Str) -> Bool {
  chars = label.char_list()
  if chars.size > max_label_chars { return false }
  if chars.first() is some(first) and unicode.mark_category(first) is not none { return false }
  chars.all(
    c => c is not ('\u{fffd}' | '。') and unicode.category(c) is not (:private_use | :unassigned)
  )
}
