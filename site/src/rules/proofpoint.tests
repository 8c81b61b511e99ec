import codec
import ./samples { fully_peeled, hosts_inside }
import ./specimen { Specimen }

const v2 = "https://urldefense.proofpoint.com/v2/url"
const v3 = "https://urldefense.com/v3/__"

// Returns the kind and the result of each click on the first piece that can be peeled.
fn clicks(link: Str) -> List<Text> {
  peeling = fully_peeled(link).peelings().first() else return []
  peeling.onion.layers[1..].map(
    layer => "{layer.under?.label else "nothing"}: {layer.value.utf8_lossy()}"
  )
}

test "a wrapper is read at each of Proofpoint's hosts, however that's spelled" {
  start = each(
    "https://urldefense.com",
    "http://URLDefense.US:8080",
    "urldefense.proofpoint.com",
    "https://evil.example@urldefense%2Ecom.",
    "hxxps://urldefense.com",
  )

  expect hosts_inside("{start}/v2/url?u=https-3A__b.example") == ["b.example"]
  expect hosts_inside("{start}/v3/__https://b.example__;!!Ab$") == ["b.example"]
}

test "no wrapper is read at any other host" {
  section = each(
    "urldefense.com@evil.example",
    "urldefense.com:443@evil.example",
    `evil.example\@urldefense.com`,
    "evil.example#@urldefense.com",
    "urldefense.com.evil.example",
    "x.urldefense.com",
    "myurldefense.com",
    "urld\u{435}fense.com",
    "urldefense.com..",
    "proofpoint.com",
  )

  expect not hosts_inside("https://{section}/v2/url?u=https-3A__b.example").has("b.example")
  pasted = Specimen("https://{section}/v3/__https://b.example__;!!Ab$")
  expect pasted.pieces.all(
    piece => piece.wrapper is none and not piece.value.starts_with("__https://")
  )
}

test "version 2 is read only in the parameter u of its own path" {
  rest = each(
    "/v2/url/?u",
    "/v2/urls?u",
    "/V2/url?u",
    "/x/v2/url?u",
    "/v2/url?U",
    "/v2/url?d",
    "/v2/url#u",
  )
  expect clicks("https://urldefense.com{rest}=https-3A__b.example").is_empty()
  expect hosts_inside("{v2}?u=https-3A__b.example&d=1&u=https-3A__a.example")
    == ["b.example", "a.example"]
}

test "version 2 is decoded in one pass, and only once" {
  expect clicks("{v2}?u=a_-5f-2D41-4-zz--2541-")
    == ["Proofpoint v2: a/_-41-4-zz-%41-", "percent encoding: a/_-41-4-zz-A-"]
  expect hosts_inside("{v2}?u=https-3A__t.example_v2_url-3Fu-3Dhttps-2D3A-5F-5Fb.example")
    == ["t.example"]
}

test "a u that holds a percent sign, or none of Proofpoint's escapes, is an ordinary parameter" {
  expect clicks("{v2}?u=https-3A__b.example%2F") == ["percent encoding: https-3A__b.example/"]
  expect clicks("{v2}?u=https-3A__b.example_100%").is_empty()
  expect clicks("{v2}?u=aHR0cHM6Ly9iLmV4YW1wbGUv") == ["Base64: https://b.example/"]
}

test "version 2 makes no host of a user name" {
  value = each(
    "https://bank.example_@evil.example",
    "https://bank.example-3F@evil.example",
    "https-3A__bank.example&x@evil.example",
    "https://t.example/?u=https://bank.example-2F@evil.example",
  )

  expect not hosts_inside("{v2}?u={value}").has("bank.example")
  expect hosts_inside("{v2}?u=https-3A__bank.example-252F-40evil.example") == ["evil.example"]
  expect hosts_inside("{v2}?u=https-3A__b.example_{each("@", "-40")}ann") == ["b.example"]
}

test "version 2 names a host only if the dot segments round its address leave it" {
  start = "https://r.example/{v2}%3Fu=https-3A________b.example"
  expect hosts_inside("{start}/..") == ["urldefense.proofpoint.com"]
  expect hosts_inside("{start}/x/..") == ["urldefense.proofpoint.com", "b.example"]
}

test "version 3 decodes its stars in one pass, and nothing else" {
  (wrapped, unwrapped) = each(
    ("a%41-41_+__;!!", "a%41-41_+"),
    ("*A*__;KkI=!", "*AB"),
    ("**B**A__;w6k_Pj4!", "é?>>"),
    ("***A**.**__;YWJjZGVmZw!", "abcde.fg"),
    ("a_;b___;!#__;", "a_;b_"),
    ("aHR0cHM6Ly9iLmV4YW1wbGUv__;!", "aHR0cHM6Ly9iLmV4YW1wbGUv"),
    ("__;!", ""),
  )

  expect clicks(v3 + wrapped)[0] == "Proofpoint v3: {unwrapped}"
}

test "each mark after two stars stands for a run of just its own size" {
  for at, mark in "ABCDEFGHIJKLMNOPQRSTUVWXYZabcdefghijklmnopqrstuvwxyz0123456789-_".char_list() {
    for size in at + 1..=at + 3 {
      run = "x".repeat(size)
      hosts = hosts_inside("{v3}https://a**{mark}b.example__;{codec.base64_url(run)}!!")
      expect hosts == if size == at + 2 { ["a{run}b.example"] } else { [] }
    }
  }
}

test "nothing comes off a damaged wrapper, however often it's clicked" {
  rest = "https://b.example/%2541"
    + each("", "__", "__;", "#__;!!", "__;Q!", "*__;Q.!", "__;QQ!", "**A__;QQ!", "__;!!?x=__;")
  expect hosts_inside(v3 + rest).is_empty()
  for wrapped in [rest, ";!!", "", "aHR0cHM6Ly9iLmV4YW1wbGUv"] {
    peeled = fully_peeled(v3 + wrapped)
    first = peeled.peelings()[0]
    expect peeled.clicks(first.route) == 1
    expect first.onion.layers.map(layer => layer.value.utf8_lossy()) == [wrapped.cut('#').0]
  }
}

test "version 3 makes no host of a user name, and nor does a layer round it" {
  link = each(
    "{v3}https://bank.example*@evil.example__;Lw!!",
    "{v3}https://bank.example%2F@evil.example__;!!",
    "{v3}https://bank.example*2F*evil.example__;JUA!!",
    "{v3}https://t.example/*?u=https://bank.example*@evil.example__;eD8!!",
    "https://t.example/?u={v3}https://bank.example%3F@evil.example__;!!",
    "https://t.example/?u={v3}https://bank.example%23@evil.example__%3B!!",
  )

  expect not hosts_inside(link).has("bank.example")
}

test "a starred at sign is a risk to the pieces of the wrapped query" {
  start = "{v3}https://t.example/?u=https://bank.example&"
  hidden = each("*evil.example__;QA", "x*40evil.example__;JQ", "*evil.example/?a=1__;QA")
  expect not hosts_inside("{start}{hidden}!!").has("bank.example")

  harmless = each("*evil.example__;eA", "to=ann*40a.example__;JQ")
  expect hosts_inside("{start}{harmless}!!") == ["t.example", "bank.example"]
}

test "version 3's own query isn't peeled at any depth, though its fragment is" {
  query = "?u=https://b.example&v=%2541&aHR0cHM6Ly9jLmV4YW1wbGUv"
  link = "{v3}https://t.example/{query}"
  expect hosts_inside("{link}&__;!!Ab$") == ["t.example", "b.example", "c.example"]
  expect fully_peeled("{link}#//d.example").peelings().map(it => it.piece.part)
    == [:path, :fragment]
  expect hosts_inside("https://s.example/?url={link.percent_encode()}") == ["urldefense.com"]
  expect hosts_inside("{v3}https://t.example__;!!Ab${query}") == ["t.example"]
}

test "a query that isn't version 3's is peeled" {
  start = each("https://urldefense.com/v3/_", v2, "https://t.example/v3/__x__;!!")
  expect hosts_inside("{start}?q=https://b.example") == ["b.example"]
}

test "version 3 names a host exactly if dot segments leave it" {
  start = "{v3}https://t.example/%41**H/https://b.example"
  tail = "__;{codec.base64_url("é/é/é/")}!!"
  expect hosts_inside("{start}/x/../y{tail}") == ["t.example", "b.example"]
  expect hosts_inside("{start}/{each("..", "%2e%2E")}/y{tail}") == ["t.example"]
  expect hosts_inside("{start}{tail}/..") == ["t.example"]
  expect hosts_inside("{v3}https://b.example*..*y__;Ly8!!") == ["b.example"]
}

test "no host is named from bytes that dot segments remove" {
  starred = "{v3}https://**K/x__;{codec.base64_url("bank.example")}!!"
  expect hosts_inside("{starred}/x/..") == ["bank.example"]
  expect hosts_inside("{starred}/..").is_empty()
  expect hosts_inside("{v3}https://b.example/*/x__;Kw!!/..") == ["b.example"]
}

table Rewriter | kind: Str {
  scanner      | "percent encoding"
  tracker      | "Base64"
  bing         | "Base64"
  version_2    | "Proofpoint v2"
  version_3    | "Proofpoint v3"
}

type Rewriters = List<Rewriter> where 1 <= it.size <= 4

fn Rewriter.wrap(self, link: Str) -> Text {
  match self {
    :scanner => "https://s.example/?url={link.percent_encode()}&data=ann%40s.example"
    :tracker => "https://t.example/c/{codec.base64_url(link)}/7"
    :bing => "https://www.bing.com/ck/a?u=a1{codec.base64_url(link)}&ntb=1"
    :version_2 => {
      encoded = link.percent_encode().replace("-", "%2D").replace("_", "%5F")
      "{v2}?u={encoded.replace("%2F", "_").replace("%", "-")}&d=Dw"
    }
    :version_3 => {
      starred = link.bytes.filter(is_starred)
      wrapped = link.bytes.map(c => if is_starred(c) { '*' } else { c }).utf8_lossy()
      "{v3}{wrapped}__;{codec.base64_url(starred)}!!Ab$"
    }
  }
}

fn is_starred(c: u8) -> Bool { c is '%' | '#' | '*' | '+' | ';' }

test "any stack of rewriters opens in one click each, down to the very link" (
  rewriters: Rewriters,
) {
  link = each(
    "https://a.example",
    "https://a.example/@ann/posts?from=%2Fhome",
    "https://a.example/leave.php?list=a%26b&email=ann@b.example#c+d",
    "https://bank.example@a.example/x/../y#ann@b.example",
  )

  var text: Text = link
  for rewriter in rewriters { text = rewriter.wrap(text) }
  peelings = fully_peeled(text).peelings()[..rewriters.size]
  expect peelings.flat_map(it => it.onion.encodings()).map(it => it.label)
    == rewriters.reversed().map(it => it.kind)
  expect peelings[rewriters.size - 1].specimen()?.text == link
}
