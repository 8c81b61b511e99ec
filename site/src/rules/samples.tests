import ./dissection { Dissection, Route }
import ./exposure { address_in }
import ./onion { Onion }
import ./pieces { Piece }

// Random text rarely looks like an address, so generated tests build theirs from these scraps.
pub table Scrap   | text: Str {
  https           | "https://"
  scheme          | "app:"
  name            | "bank.example"
  letter          | "a"
  digits          | "80"
  at_sign         | "@"
  colon           | ":"
  slash           | "/"
  backslash       | "\\"
  dots            | ".."
  question_mark   | "?"
  ampersand       | "&"
  equals          | "="
  hash            | "#"
  bracket         | "["
  percent         | "%"
  encoded_percent | "%25"
  encoded_at_sign | "%40"
  encoded_link    | "https%3A%2F%2Finner.example%2F%3Fq%3D"
  stray_byte      | "%FF"
  space           | " "
  line_break      | "\n"
  quote           | "\""
  accent          | "é"
  reversal        | "\u{202e}"
}

pub fn text_of(scraps: [Scrap]) -> Text { scraps.map(scrap => scrap.text).join("") }

pub fn clicked(value: Str, clicks: Size) -> Onion { Onion(Piece { part: :query, value }, clicks) }

pub fn host_after(value: Str, clicks: Size) -> Text? {
  address_in(clicked(value, clicks))?.address.host
}

// Clicks every piece at every depth, until nothing more comes off.
pub fn fully_peeled(text: Str) -> Dissection {
  var dissection = Dissection(text)
  piece_count = dissection.pasted.specimen.pieces.size
  peel_everything(edit dissection, [], piece_count)
  dissection
}

// Returns the hosts that peeling uncovers, or just those on the way `along` one route.
pub fn hosts_inside(text: Str, along: Route? = none) -> List<Text> {
  fully_peeled(text)
    .peelings()
    .filter(peeling => along?.starts_with(peeling.route) else true)
    .filter_map(peeling => peeling.specimen()?.address.host)
}

fn peel_everything(edit dissection: Dissection, route: Route, piece_count: Size) {
  for place in 0..piece_count {
    inner: Route = route + [place]
    while dissection.peel(inner) {}
    specimen = dissection.peelings().first_where(it => it.route == inner)?.specimen() else continue
    peel_everything(edit dissection, inner, specimen.pieces.size)
  }
}
