import codec
import ./pieces { parameters }
import ./samples { hosts_inside }

fn risks(query: Str, at_end: Risk = :absent) -> List<Risk> {
  with_overruns(parameters(:query, query), at_end).map(piece => piece.overrun)
}

test "an at sign is a risk to the pieces before it, as far back as a host section could reach" {
  expect risks("?a&b&c@d&e") == [:serious, :serious, :absent, :absent]
  expect risks("?a&b{each("/", "?")}&c@d") == [:absent, :serious, :absent]
  expect risks("?a&b/@c") == [:absent, :absent]
  expect risks(each("?a&b@c/", `?a&b\@c`)) == [:serious, :absent]
}

test "the risk is slight only from one named parameter to the value of another" {
  expect risks("?a=1&b=@") == [:slight, :absent]
  expect risks(each("?a&b=@", "?a=1&b@", "?a=1&b@=2")) == [:serious, :absent]
  expect risks("?a=1&b=@&c@") == [:serious, :serious, :absent]
}

test "an at sign counts however often it's encoded" {
  expect risks("?a&{each("%40", "%2540", "%%34%30", "%{"25".repeat(20)}40")}")[0] == :serious
  expect risks("?a&%2541%")[0] == :absent
}

test "the risk at the end of an address reaches back into it" {
  risk = each(Risk.slight, Risk.serious)
  expect risks("?a&b/&c=1&d", at_end: risk) == [:absent, risk, risk, risk]
}

test "no host is named where an ampersand has cut an address off before its at sign" {
  start = each("?", "?u=", "#u=")
  decoy =
    each("https://bank.example", "www.bank.example:1", "//bank.example%2F", "%2F%2Fbank.example")
  rest = each("&x@evil.example/", "&x%40evil.example", "&a=1&&@evil.example/?b=2")
  expect hosts_inside("https://t.example{start}{decoy}{rest}", along: [2]).is_empty()
}

test "an ampersand cuts off the addresses inside an address too" {
  text =
    "https://t.example?https://u.example{each("?", "/", "#")}https://bank.example&x@evil.example/"
  expect hosts_inside(text, along: [2, 2]) == ["u.example"]
}

test "an at sign in a later parameter hides no ordinary host" {
  query = each(
    "?u=https://a.example&email=ann@b.example",
    "?u=https%3A%2F%2Fa.example&email=ann%40b.example",
    "?https://a.example/&ann@b.example",
    "?https://a.example&to=/@ann",
  )

  expect hosts_inside("https://t.example{query}", along: [2]) == ["a.example"]
}

test "no host is named where a slash in Base64 has cut an address off before its at sign" {
  planted = each("\u{7f}", ":1\u{f}é", "\u{7f}ab".repeat(30))
  token = codec.base64("https://bank.example{planted}{each("@", "%40")}evil.example/")
  expect token.has('/')
  expect hosts_inside("https://t.example/{each("", "a1")}{token}", along: [2]).is_empty()
  expect hosts_inside("https://t.example?{token}", along: [2]) == ["evil.example"]
}

test "the segments after an honest link in Base64 don't hide its host" {
  host = each("b.example", "ab.example", "abc.example")
  rest = each("", "@ann", "1/".repeat(20), "AAAAAAA.html", "gEBAQEBA")
  expect hosts_inside("https://t.example/{codec.base64_url("https://{host}")}/{rest}", along: [2])
    == [host]
}
