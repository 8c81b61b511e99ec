import test_tabs { css }
import ../helpers { field, open_with, piece, safelink }

with test_tabs

test "the host after the at sign is the one that's named" {
  tab = open_with("https://bank.example:443@A.example:8443/")
  expect tab.is_visible("A click would first contact")
  expect tab.texts(css(".first-host")) == ["a.example"]
  expect tab.has_text(css(".outcome"), "It connects on port 8443, with encryption.")
}

test "an international host is named as it's looked up" {
  tab = open_with("http://münchen.example")
  expect tab.texts(css(".outcome p")) == [
    "xn--mnchen-3ya.example",
    "That’s the ASCII spelling of an international name. "
      + "It connects on port 80 without encryption, unless the browser upgrades it.",
  ]
}

test "the big host breaks at its dots, and inside a label only if that alone is too wide" {
  set_time_limit(120s)  // Chromium measures each label of two hosts.
  tab = open_with(safelink)
  tab.resize(each(1280, 390), 800)
  line = tab.bounding_box(css(".host-label:first-child")).height
  expect tab.texts(css(".host-label")) == ["nam02.", "safelinks.", "protection.", "outlook.", "com"]
  expect tab.bounding_box(css(".first-host")).height > 1.5 * line
  for place in 1..=5 {
    expect tab.bounding_box(css(".host-label:nth-child({place})")).height == line
  }

  tab.type(field, "https://one-two-three-four.five-six-seven-eight.{"x".repeat(60)}.example")
  heights =
    [1, 2, 3, 4].map(place => tab.bounding_box(css(".host-label:nth-child({place})")).height)
  expect heights.map(height => height > line) == [false, false, true, false]
  expect not tab.overflows_horizontally(css(".summary"))
}

test "a link that contacts no host says what it does instead" {
  (link, headline, detail) = each(
    ("mailto:ann@a.example", "Starts an email", "Nothing is sent"),
    ("javascript://a.example/%0A1", "Runs a script", "could contact any host"),
    ("ssh://git@a.example", "Starts the app for ssh: links", "the host a.example."),
    ("https://bank.example@", "This address is broken", "Its host is missing."),
    ("https://a.example:99999", "This address is broken", "Its port"),
    ("see a.example", "This isn’t a web address", "Paste the link by itself"),
  )

  tab = open_with(link)
  expect tab.texts(css(".outcome .headline")) == [headline]
    and tab.has_text(css(".outcome"), detail)
  expect tab.count(css(".first-host")) == 0 and tab.is_visible("No host to name")
}

test "warnings are repeated beside the host, and a look-alike spelling isn't" {
  tab = open_with("https://p\u{430}ypal.com/?a=1&a=2")
  expect tab.texts(css(".first-host")) == ["xn--pypal-4ve.com"]
  expect tab.texts(css(".caution")) == ["These letters only look Latin"]
  expect not tab.has_text(css(".outcome"), "p\u{430}ypal")
}

const host_section = ".piece.part-user, .piece.part-password, .piece.part-host, .piece.part-port"

test "text that isn't an address has no user name, host or port" {
  text = each("see www.a.example/x please", "\{https://evil.example}.", "ask ann:x@a.example now")
  tab = open_with(text)
  expect tab.is_visible("This isn’t a web address")
  expect tab.count(css(host_section)) == 0 and tab.count(css(".note")) == 0
  expect tab.attribute(css(".piece:first-child .label"), "data-text") == "text"
  expect tab.texts(css(".piece")).join("") == text
}

test "a parameter can be peeled in text that isn't an address" {
  tab = open_with("see www.a.example/x?q=%2541")
  tab.click(piece("?q=%2541"))
  expect tab.texts(css(".layers dd")) == ["%2541", "%41"]
  expect tab.count(css(host_section)) == 0
}

test "an address that's only broken keeps its labels" {
  tab = open_with("https://ann@a b:x")
  expect tab.texts(css(host_section)) == ["ann@", "a b", ":x"]
}

test "a shared file's machine is the first host" {
  tab = open_with("file://files.example/share")
  expect tab.texts(css(".first-host")) == ["files.example"]
  expect tab.texts(css(".detail"))
    == ["It asks for a shared file. Windows may send that machine your sign-in details."]
}
