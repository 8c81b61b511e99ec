import url
import ./address { split }
import ./dissection { Dissection }
import ./samples { Scrap, hosts_inside, text_of }

// Writes a star for each byte that's removed.
fn starred(text: Str) -> Text {
  var bytes = without_breaks(text).into_bytes()
  for at, is_removed in removed_by_path(split(text)) {
    if is_removed { bytes[at] = '*' }
  }

  bytes.utf8_lossy()
}

test "a dot segment is removed, and two dots take the nearest segment that's left" {
  expect starred("https://é.example:1/a/b/./../c?d/..") == "https://é.example:1/a*******/c?d/.."
  expect starred(" <ht\ntps://h/../a//%2\nE./b>") == " <https://h***/a******/b>"
  expect starred("../a/b/..") == "**/a*****"
}

test "dots count only where a browser cuts a segment" {
  expect starred(`https://h/a\..\b`) == `https://h*****\b`
  expect starred(`app://h/a/b/..\.\c\..`) == `app://h/a*******\c\..`
  text = each(`app://h/a\..\b`, "data:a/..", "https://h/a/..%2F", "https://h/a/%252e%252e", "")
  expect starred(text) == text
}

table Hop      | text: Str {
  folder       | "/x"
  empty        | "/"
  backslashed  | `\x`
  three_dots   | "/..."
  stay         | "/."
  encoded_stay | "/%2E"
  up           | "/.."
  back_up      | `\..`
  encoded_up   | "/%2e%2E"
  first_up     | "/%2e."
  second_up    | "/.%2e"
  broken_up    | "/.\n%\t2e"
}

type Hops = List<Hop> where it.size <= 5

fn path_of(hops: [Hop]) -> Text { hops.map(it => it.text).join("") }

// This is the model, which works out dot segments with the standard library.
fn asked_for(path: Str) -> Text {
  url.remove_dot_segments(path.replace("\n", "").replace("\t", "").replace(`\`, "/"))
}

table Spelling | text: Str {
  plain        | "https://bank.example"
  signed_in    | "HTTP://ann@bank.example:81"
  slashed      | "https:////bank.example"
  padded       | "https://%2F/%0A/bank.example"
  encoded      | "https%3A%2F%2Fbank.example%2Fa%2Fb"
  twice        | "https%253A%252F%252Fbank.example"
  bare         | "www.bank.example"
  app          | "ssh%3A%2F%2Fbank.example"
  carried      | "%2Flogin%3F%FF%3D%C3%A9%26next%3Dhttps%253A%252F%252Fbank.example"
}

test "a host in a path is named exactly if it's in the path that's asked for" (
  before: Hops,
  spelling: Spelling,
  after: Hops,
) {
  path = "{path_of(before)}/{spelling.text}{path_of(after)}"
  site = "https://r.example{path}"
  text = each(site, "https://q.example/{each("?u=", "#", "")}{site.percent_encode()}")
  expect hosts_inside(text).any(host => host.contains("bank")) == asked_for(path).contains("bank")
}

// Once it's decoded, each of these cuts an address in another place.
table Disguise | text: Str {
  absent       | ""
  folders      | "%2Fa%2Fb"
  segments     | "/a%2Fb/.."
  query        | "/%3F/.."
  fragment     | "%23"
  later_up     | "/%252e%252e"
}

type Disguises = List<Disguise> where it.size <= 3

test "a host isn't named if either of two sites is never given it" (
  disguises: Disguises,
  after: Hops,
) {
  start = "/https://b.example"
  path = start
    + each("/", "%3Fu=", "/%FF%0A%23")
    + each("https://", "https%3A%2F%2F")
    + "bank.example{disguises.map(it => it.text).join("")}{path_of(after)}"
  if hosts_inside("https://r.example{path}").has("bank.example") {
    expect asked_for(path).contains("bank.example")
    passed_on = asked_for(path).trim_prefix(start).percent_decode_lenient().utf8_lossy()
    end = passed_on.bytes.find_in_or_end(ascii_set("?#"))
    expect (asked_for(passed_on[..end]) + passed_on[end..]).contains("bank.example")
  }
}

test "dot segments that leave a host's segment in place change nothing" {
  (rest, place) = each(
    ("/https://b.example/x/../y", 2),
    ("/x/../https://b.example", 4),
    ("/https%3A%2F%2Fb.example%2F..%2Fc", 2),
    ("/?u=https://b.example/../c.example", 3),
  )

  var dissection = Dissection("https://r.example{rest}")
  expect dissection.peel([place])
  expect dissection.peelings()[0].specimen()?.address.host == "b.example"
}

test "no host is named inside an address that has lost its own" {
  text = "https://r.example/https://bank.example/../x/https://c.example"
  expect hosts_inside(text).is_empty()
}

test "a removed host stays unnamed though a layer moves the cuts round it" {
  rest = each(
    "/https%3A%2F%2Fbank.example%2Fx/../y",
    "%3Fu=https://bank.example/../evil.example",
    "/https://bank.example/%3F/../%252e%252e/evil.example",
  )

  expect hosts_inside("https://r.example/https://b.example{rest}") == ["b.example"]
}

type Scraps = List<Scrap> where it.size <= 6

test "whatever text is round a removed segment, its host isn't named" (
  before: Scraps,
  after: Scraps,
) {
  in_path = text_of(before.filter(scrap => scrap is not (:question_mark | :hash)))
  gone = "/{each("", "%3F", "%23", "%26u=")}https%3A%2F%2Fgone.example%2Fx/../"
  text = "https://r.example/https://b.example/{in_path}{gone}{text_of(after)}"
  expect not hosts_inside(text).any(host => host.contains("gone"))
}
