import ./exposure { Exposure }
import ./samples { clicked, host_after, hosts_inside }

test "no host is named where decoding would end the host section inside a user name" {
  (value, peeled) = each(
    ("https://bank.example%2F@evil.example/", 1),
    ("www.bank.example%2F@evil.example/", 1),
    ("www.bank.example%3F@evil.example", 1),
    ("bank.example:80%2F@evil.example", 1),
    ("ftp:bank.example%23@evil.example", 1),
    ("https%3A%2F%2Fbank.example%5C@evil.example/", 1),
    ("https%3A%2F%2Fbank.example%5C@%65vil.example/", 1),
    ("https%3A%2F%2Fbank.example%5C@a;b.evil.example/", 1),
    // These show their user names only once a layer is off.
    ("www.bank.example%252F%40evil.example", 2),
    ("%2F%2Fbank.example%252F%40evil.example%252Fa", 2),
  )

  expect Exposure.of(clicked(value, peeled)) == :doubted(:two_readings(:lost_user_name))
}

test "an at sign that an encoder left in a path or a query hides no host" {
  value = "https%3A%2F%2Fa.example%2F{each("@ann.lee", "@ann%2Fposts", "%3Fto%3Dann@b.example")}"
  expect host_after(value, 1) == "a.example"
  expect host_after("%2Flogin%3Fto%3Dann@b.example", 1) == ""
  expect Exposure.of(clicked("sales%2Fsupport@b.example", 1)) == :text
}

test "peeling an address makes no host of a user name in one inside it" {
  text = "https://t.example?https://u.example?https://bank.example%2F@evil.example"
  expect not hosts_inside(text, along: [2, 2]).has("bank.example")
}

test "a layer that's only text still puts the address round it in doubt" {
  text = "https://t.example/?u=https://t.example/?u=www.bank.example%26v%3D%23&@evil.example/"
  expect hosts_inside(text) == ["evil.example"]  // That's from the last piece alone.
}

table Carrier | start: Str {
  parameter   | "https://t.example/?u="
  query       | "https://t.example?"
  fragment    | "//t.example/#"
  route       | "https://t.example/#/go?u="
  path        | "https://t.example/2020/"
}

table Filler     | text: Str {
  letter         | "x"
  port           | ":1"
  ampersand      | "&"
  slash          | "%2F"
  backslash      | "%5C"
  question_mark  | "%3F"
  hash           | "%23"
  parameter      | "%26v%3D"
  deep_slash     | "%252F"
  deep_parameter | "%2526v%253D"
}

type Carriers = List<Carrier> where 1 <= it.size <= 4
type Fillers = List<Filler> where it.size <= 3

test "a user name in plain sight is never a host, however many addresses carry it" (
  carriers: Carriers,
  fillers: Fillers,
) {
  planted =
    each("https://", "ftp:", "//", "www.") + "bank.example" + fillers.map(it => it.text).join("")
  text = carriers.map(it => it.start).join("") + "{planted}@evil.example/"
  expect not hosts_inside(text).any(host => host.contains("bank"))
}

// Encoders differ in what they leave alone.
table Encoder | spared: Str {
  thorough    | ""
  for_paths   | "/"
  for_queries | ":/@"
}

fn Encoder.encode(self, text: Str) -> Text {
  text.char_list()
    .map(c => if @spared.chars.has(c) { "{c}" } else { "{c}".percent_encode() })
    .join("")
}

type Encoders = List<Encoder> where 1 <= it.size <= 4

test "an honest at sign hides no host, however often its link is wrapped" (encoders: Encoders) {
  var text: Text = "https://a.example" + each(
    "/@ann/posts?from=%2Fhome",
    "/leave.php?list=a%26b&email=ann@b.example",
    "/login?email=ann@b.example&next=%2Fcart#top",
    "/maps/Caf%C3%A9/@48.1,11.5,17z/",
  )

  for encoder in encoders { text = "https://t.example/go?u={encoder.encode(text)}&id=7" }
  expect hosts_inside(text) == List<Text>.filled(encoders.size - 1, "t.example") + ["a.example"]
}

test "a user name is no host, even if it's nested deeper than the page looks ahead" {
  text = "https://t.example?".repeat(12) + "https://bank.example%2F@evil.example"
  expect not hosts_inside(text).has("bank.example")
}

test "a decoded ampersand makes no host of a user name further in" {
  text = "https://t.example?u=".repeat(2) + "//t.example/www.bank.example%26v%3D@evil.example/"
  expect not hosts_inside(text).has("www.bank.example")
}
