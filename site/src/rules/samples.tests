// Random text rarely looks like an address, so generated tests build theirs from these scraps.
pub table Scrap   | text: Str {
  https           | "https://"
  scheme          | "app:"
  name            | "bank.example"
  letter          | "a"
  digits          | "80"
  at_sign         | "@"
  colon           | ":"
  slash           | "/"
  backslash       | "\\"
  dots            | ".."
  question_mark   | "?"
  ampersand       | "&"
  equals          | "="
  hash            | "#"
  bracket         | "["
  percent         | "%"
  encoded_percent | "%25"
  encoded_at_sign | "%40"
  encoded_link    | "https%3A%2F%2Finner.example%2F%3Fq%3D"
  stray_byte      | "%FF"
  space           | " "
  line_break      | "\n"
  quote           | "\""
  accent          | "é"
  reversal        | "\u{202e}"
}

pub fn text_of(scraps: [Scrap]) -> Text { scraps.map(scrap => scrap.text).join("") }
