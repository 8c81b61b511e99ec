import codec
import url
import ./samples { Scrap, all_hosts_inside, text_of }

// Its pieces 2 and 3 are the parameters, and piece 2 of the inner address is another.
const link = "https://a.example?to=https%3A%2F%2Fb.example%3Fq%3D%252541&to=%252542"

fn exposed(dissection: Dissection) -> List<Text> {
  dissection.peelings().map(peeling => peeling.onion.exposed().value.utf8_lossy())
}

test "peelings are listed in the order written, whatever the order of the clicks" {
  var dissection = Dissection(link)
  expect dissection.peel([3]) and dissection.peel([2]) and dissection.peel([2, 2])
  expect exposed(dissection) == ["https://b.example?q=%2541", "%41", "%2542"]
}

test "a piece that's plain, hidden or missing isn't peeled" {
  var dissection = Dissection(link)
  expect not dissection.peel([1]) and not dissection.peel([2, 2])
  expect not dissection.peel([]) and not dissection.peel([4])
  expect dissection.peel([2]) and not dissection.peel([2])
}

test "an address that's encoded in a user name isn't opened" {
  var dissection = Dissection("https://https%3A%2F%2Fbank.example@a.example")
  expect not dissection.peel([1])
}

test "putting a layer back covers what was under it, and nothing else" {
  var dissection = Dissection(link)
  expect dissection.peel([3]) and dissection.peel([3])
  expect dissection.peel([2]) and dissection.peel([2, 2])
  dissection.put_back([2])
  expect exposed(dissection) == ["%42"]
  dissection.put_back([3])
  expect exposed(dissection) == ["%2542"]
}

type Place = Int where 0 <= it <= 5
type Step = peel(Place) | peel_inside(Place, Place) | put_back(Place) | close(Place)

test "an inner address always joins back into its layer" (scraps: List<Scrap>, steps: List<Step>) {
  var dissection = Dissection(link + text_of(scraps))
  for step in steps {
    match step {
      :peel(place) => _ = dissection.peel([place])
      :peel_inside(outer, inner) => _ = dissection.peel([outer, inner])
      :put_back(place) => dissection.put_back([place])
      :close(place) => dissection.close([place])
    }

    for peeling in dissection.peelings() {
      specimen = peeling.specimen() else continue
      expect specimen.pieces.map(piece => piece.text()).join("")
        == peeling.onion.exposed().value.utf8_lossy()
    }
  }
}

// Peels each piece as far as it goes, and returns the hosts that this uncovers.
fn hosts_inside(text: Str, routes: [Route]) -> List<Text> {
  var dissection = Dissection(text)
  for route in routes {
    while dissection.peel(route) {}
  }

  dissection.peelings().filter_map(peeling => peeling.specimen()?.address.host)
}

test "no host is named where an ampersand has cut an address off before its at sign" {
  start = each("?", "?u=", "#u=")
  decoy =
    each("https://bank.example", "www.bank.example:1", "//bank.example%2F", "%2F%2Fbank.example")
  rest = each("&x@evil.example/", "&x%40evil.example", "&a=1&&@evil.example/?b=2")
  expect hosts_inside("https://t.example{start}{decoy}{rest}", [[2]]).is_empty()
}

test "an ampersand cuts off the addresses inside an address too" {
  text =
    "https://t.example?https://u.example{each("?", "/", "#")}https://bank.example&x@evil.example/"
  expect hosts_inside(text, [[2], [2, 2]]) == ["u.example"]
}

test "an at sign in a later parameter hides no ordinary host" {
  query = each(
    "?u=https://a.example&email=ann@b.example",
    "?u=https%3A%2F%2Fa.example&email=ann%40b.example",
    "?https://a.example/&ann@b.example",
    "?https://a.example&to=/@ann",
  )

  expect hosts_inside("https://t.example{query}", [[2]]) == ["a.example"]
}

test "no host is named where a slash in Base64 has cut an address off before its at sign" {
  planted = each("\u{7f}", ":1\u{f}é", "\u{7f}ab".repeat(30))
  token = codec.base64("https://bank.example{planted}{each("@", "%40")}evil.example/")
  expect token.has('/')
  expect hosts_inside("https://t.example/{each("", "a1")}{token}", [[2]]).is_empty()
  expect hosts_inside("https://t.example?{token}", [[2]]) == ["evil.example"]
}

test "the segments after an honest link in Base64 don't hide its host" {
  host = each("b.example", "ab.example", "abc.example")
  rest = each("", "@ann", "1/".repeat(20), "AAAAAAA.html", "gEBAQEBA")
  expect hosts_inside("https://t.example/{codec.base64_url("https://{host}")}/{rest}", [[2]])
    == [host]
}

test "an escape is peeled though a line break falls inside it" {
  text = "https://t.example?u=https%3A%2F%2Fevil.example%2\nF%40bank.example"
  expect hosts_inside(text, [[2]]) == ["evil.example"]
  expect hosts_inside("https://t.example?u=https%\r\n3A%2F%2Fa.example", [[2]]) == ["a.example"]
}

test "peeling an address makes no host of a user name in one inside it" {
  text = "https://t.example?https://u.example?https://bank.example%2F@evil.example"
  expect not hosts_inside(text, [[2], [2, 2]]).has("bank.example")
}

test "a layer that's only text still puts the address round it in doubt" {
  text = "https://t.example/?u=https://t.example/?u=www.bank.example%26v%3D%23&@evil.example/"
  expect all_hosts_inside(text) == ["evil.example"]  // That's from the last piece alone.
}

table Carrier | start: Str {
  parameter   | "https://t.example/?u="
  query       | "https://t.example?"
  fragment    | "//t.example/#"
  route       | "https://t.example/#/go?u="
  path        | "https://t.example/2020/"
}

table Filler     | text: Str {
  letter         | "x"
  port           | ":1"
  ampersand      | "&"
  slash          | "%2F"
  backslash      | "%5C"
  question_mark  | "%3F"
  hash           | "%23"
  parameter      | "%26v%3D"
  deep_slash     | "%252F"
  deep_parameter | "%2526v%253D"
}

type Carriers = List<Carrier> where 1 <= it.size <= 4
type Fillers = List<Filler> where it.size <= 3

test "a user name in plain sight is never a host, however many addresses carry it" (
  carriers: Carriers,
  fillers: Fillers,
) {
  set_time_limit(120s)
  planted =
    each("https://", "ftp:", "//", "www.") + "bank.example" + fillers.map(it => it.text).join("")
  text = carriers.map(it => it.start).join("") + "{planted}@evil.example/"
  expect not all_hosts_inside(text).any(host => host.contains("bank"))
}

// Encoders differ in what they leave alone.
table Encoder | spared: Str {
  thorough    | ""
  for_paths   | "/"
  for_queries | ":/@"
}

fn Encoder.encode(self, text: Str) -> Text {
  text.char_list()
    .map(c => if @spared.chars.has(c) { "{c}" } else { "{c}".percent_encode() })
    .join("")
}

type Encoders = List<Encoder> where 1 <= it.size <= 4

test "an honest at sign hides no host, however often its link is wrapped" (encoders: Encoders) {
  set_time_limit(120s)
  var text: Text = "https://a.example" + each(
    "/@ann/posts?from=%2Fhome",
    "/leave.php?list=a%26b&email=ann@b.example",
    "/login?email=ann@b.example&next=%2Fcart#top",
    "/maps/Caf%C3%A9/@48.1,11.5,17z/",
  )

  for encoder in encoders { text = "https://t.example/go?u={encoder.encode(text)}&id=7" }
  expect all_hosts_inside(text) == List<Text>.filled(encoders.size - 1, "t.example") + ["a.example"]
}

test "a user name is no host, even if it's nested deeper than the page looks ahead" {
  text = "https://t.example?".repeat(12) + "https://bank.example%2F@evil.example"
  expect not all_hosts_inside(text).has("bank.example")
}

test "a decoded ampersand makes no host of a user name further in" {
  text = "https://t.example?u=".repeat(2) + "//t.example/www.bank.example%26v%3D@evil.example/"
  expect not all_hosts_inside(text).has("www.bank.example")
}

table Segment  | text: Str {
  folder       | "/x"
  empty        | "/"
  backslashed  | `\x`
  three_dots   | "/..."
  stay         | "/."
  encoded_stay | "/%2E"
  up           | "/.."
  back_up      | `\..`
  encoded_up   | "/%2e%2E"
  first_up     | "/%2e."
  second_up    | "/.%2e"
  broken_up    | "/.\n%\t2e"
}

type Segments = List<Segment> where it.size <= 5

fn path_of(segments: [Segment]) -> Text { segments.map(it => it.text).join("") }

// This is the model, which works out dot segments with the standard library.
fn asked_for(path: Str) -> Text {
  url.remove_dot_segments(path.replace("\n", "").replace("\t", "").replace(`\`, "/"))
}

table Spelling | text: Str {
  plain        | "https://bank.example"
  signed_in    | "HTTP://ann@bank.example:81"
  slashed      | "https:////bank.example"
  padded       | "https://%2F/%0A/bank.example"
  encoded      | "https%3A%2F%2Fbank.example%2Fa%2Fb"
  twice        | "https%253A%252F%252Fbank.example"
  bare         | "www.bank.example"
  app          | "ssh%3A%2F%2Fbank.example"
  carried      | "%2Flogin%3F%FF%3D%C3%A9%26next%3Dhttps%253A%252F%252Fbank.example"
}

test "a host in a path is named exactly if it's in the path that's asked for" (
  before: Segments,
  spelling: Spelling,
  after: Segments,
) {
  set_time_limit(120s)
  path = "{path_of(before)}/{spelling.text}{path_of(after)}"
  site = "https://r.example{path}"
  text = each(site, "https://q.example/{each("?u=", "#", "")}{site.percent_encode()}")
  expect all_hosts_inside(text).any(host => host.contains("bank"))
    == asked_for(path).contains("bank")
}

// Once it's decoded, each of these cuts an address in another place.
table Disguise | text: Str {
  absent       | ""
  folders      | "%2Fa%2Fb"
  segments     | "/a%2Fb/.."
  query        | "/%3F/.."
  fragment     | "%23"
  later_up     | "/%252e%252e"
}

type Disguises = List<Disguise> where it.size <= 3

test "a host isn't named if either of two sites is never given it" (
  disguises: Disguises,
  after: Segments,
) {
  set_time_limit(120s)
  start = "/https://b.example"
  path = start
    + each("/", "%3Fu=", "/%FF%0A%23")
    + each("https://", "https%3A%2F%2F")
    + "bank.example{disguises.map(it => it.text).join("")}{path_of(after)}"
  if all_hosts_inside("https://r.example{path}").has("bank.example") {
    expect asked_for(path).contains("bank.example")
    passed_on = asked_for(path).trim_prefix(start).percent_decode_lenient().utf8_lossy()
    end = passed_on.bytes.find_in_or_end(ascii_set("?#"))
    expect (asked_for(passed_on[..end]) + passed_on[end..]).contains("bank.example")
  }
}

test "dot segments that leave a host's segment in place change nothing" {
  (rest, place) = each(
    ("/https://b.example/x/../y", 2),
    ("/x/../https://b.example", 4),
    ("/https%3A%2F%2Fb.example%2F..%2Fc", 2),
    ("/?u=https://b.example/../c.example", 3),
  )

  var dissection = Dissection("https://r.example{rest}")
  expect dissection.peel([place])
  expect dissection.peelings()[0].specimen()?.address.host == "b.example"
}

test "no host is named inside an address that has lost its own" {
  text = "https://r.example/https://bank.example/../x/https://c.example"
  expect all_hosts_inside(text).is_empty()
}

test "a removed host stays unnamed though a layer moves the cuts round it" {
  rest = each(
    "/https%3A%2F%2Fbank.example%2Fx/../y",
    "%3Fu=https://bank.example/../evil.example",
    "/https://bank.example/%3F/../%252e%252e/evil.example",
  )

  expect all_hosts_inside("https://r.example/https://b.example{rest}") == ["b.example"]
}

type Scraps = List<Scrap> where it.size <= 6

test "whatever text is round a removed segment, its host isn't named" (
  before: Scraps,
  after: Scraps,
) {
  set_time_limit(120s)
  in_path = text_of(before.filter(scrap => scrap is not (:question_mark | :hash)))
  gone = "/{each("", "%3F", "%23", "%26u=")}https%3A%2F%2Fgone.example%2Fx/../"
  text = "https://r.example/https://b.example/{in_path}{gone}{text_of(after)}"
  expect not all_hosts_inside(text).any(host => host.contains("gone"))
}
