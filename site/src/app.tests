import random
import test_tabs { css, open_tab }
import ./helpers { field, open_with, piece }
import ./rules/samples { Scrap, text_of }

with test_tabs

test "each part is colored and labeled" {
  tab = open_with("https://ann:pw@a.example:81/b?c=1#d")
  (part, label, text) = each(
    ("scheme", "scheme", "https://"),
    ("user", "user name", "ann"),
    ("password", "password", ":pw@"),
    ("host", "host", "a.example"),
    ("port", "port", ":81"),
    ("path", "path", "/b"),
    ("query", "query", "?c=1"),
    ("fragment", "fragment", "#d"),
  )

  expect tab.texts(css(".piece.part-{part}")) == [text]
  expect tab.attribute(css(".piece.part-{part} .label"), "data-text") == label
}

test "an example's pieces join back into what's in the field" {
  tab = open_tab("/")
  tab.click(
    each(
      "Links inside links",
      "Proofpoint and Base64",
      "A name before the @",
      "Look-alike letters",
      "Repeats and dots",
      "Every part",
    )
  )
  expect tab.value(field).starts_with("https://")
  expect tab.texts(css(".piece")).join("") == tab.value(field)
}

test "the example in README.md works as shown" {
  parameter = "?to=https%3A%2F%2Fbank.example%40evil.example%2Flogin"
  tab = open_tab("/")
  tab.paste(css("h1"), "https://click.example/go{parameter}")
  expect tab.is_visible("A click would first contact")
  expect tab.texts(css(".first-host")) == ["click.example"]
  expect tab.is_visible("1 address is still wrapped up, in the parameter to.")
  expect tab.attribute(css(".hint"), "data-text") == "Address inside · click to peel"
  tab.click(piece(parameter))
  expect tab.texts(css(".peeled h2")) == ["Inside the parameter to"]
  expect tab.texts(css(".peeled .piece")).join("") == "https://bank.example@evil.example/login"
  expect tab.texts(css(".peeled .note h3")) == ["The name before the @ is not the host"]
  expect tab.is_visible("If you were sent on to this address, it would contact evil.example.")
  expect tab.texts(css(".found b")) == ["click.example", "evil.example"]
  tab.click("Copy a report")
  expect tab.copied()?.contains("it would contact `evil.example`.") == true
}

test "an invisible character gets a sign" {
  tab = open_with("https://a.example/\u{202e}fdp.exe")
  expect tab.attribute(css(".piece .run-invisible"), "data-sign") == "‹U+202E›"
}

test "Clear empties the page, ready for a paste" {
  tab = open_tab("/")
  tab.click("Clear")
  expect tab.value(field) == "" and tab.is_focused(field) and tab.count(css(".piece")) == 0
  expect tab.is_visible("Paste a link, however long or strange, or try one of the examples.")
}

test "a pasted link replaces the last one, wherever it's pasted" {
  tab = open_tab("/")
  link = each("https://b.example/", "b.example")
  tab.paste(each(field, "Clear"), link)
  expect tab.value(field) == link and tab.texts(css(".first-host")) == ["b.example"]
}

test "the second half of a link replaces the first, as the field warns" {
  tab = open_with("https://a.example/?q=%2")
  expect tab.is_visible("A paste replaces the whole link.")
  tab.paste(field, "Fb.example&id=7")
  expect tab.texts(css(".piece")).join("") == "Fb.example&id=7"
}

test "a paste at the end of the field replaces the link, a blank one doesn't, and typing goes on" {
  tab = open_with("https://bank.example/login")
  tab.paste(field, "localhost:3000/x")
  expect tab.value(field) == "localhost:3000/x" and tab.texts(css(".first-host")) == ["localhost"]
  expect tab.has_text(css(".outcome"), "on port 3000.")
  tab.paste(field, "  ")
  expect tab.value(field) == "localhost:3000/x"
  tab.press("y")
  expect tab.texts(css(".piece")).join("") == "localhost:3000/xy"
  tab.press("backspace")
  expect tab.texts(css(".piece")).join("") == "localhost:3000/x"
}

test "a paste over a selection leaves nothing of the old link" {
  tab = open_with("https://bank.example/login")
  for _ in 0.."login".size { tab.press_in(field, "shift+left") }
  tab.paste(field, "<https://evil.example>.")
  expect tab.texts(css(".piece")).join("") == "<https://evil.example>."
  expect tab.texts(css(".first-host")) == ["evil.example"]
    and not tab.screen().contains("bank.example")
}

test "any paste replaces the link and closes its plates, unless it's blank" {
  set_time_limit(120s)  // Each run types, clicks and pastes fifty times.
  link = "https://old.example/?q=%41"
  target = each(field, "Clear", css("h1"))
  tab = open_tab("/")
  var dice = random.new(1)
  for first in Scrap.all {
    more = List.filled_by(1 + dice.below(5), _ => Scrap.all[dice.below(Scrap.all.size)])
    for pasted in [text_of([first]), first.text + text_of(more)] {
      tab.type(field, link)
      tab.click(piece("?q=%41"))
      tab.paste(target, pasted)
      expect tab.value(field) == if pasted.is_blank() { link } else { pasted }
      expect tab.count(css(".peeled")) == if pasted.is_blank() { 1 } else { 0 }
    }
  }
}

test "a dropped file is kept from the browser, and changes nothing" {
  tab = open_with("https://a.example/?q=%41")
  tab.click(piece("?q=%41"))
  before = tab.screen()
  tab.add_file("link.txt", "text/plain", "https://evil.example/".bytes)
  tab.drop_files(each(field, css("h1")), ["link.txt"])
  expect tab.screen() == before and tab.value(field) == "https://a.example/?q=%41"
}

test "a link isn't kept after a reload" {
  tab = open_with("https://secret.example/")
  tab.reload()
  expect tab.texts(css(".first-host")) == ["safelinks.mailguard.example"]
}

test "the legend has the seven parts and percent encoding" {
  expect open_tab("/").texts(css("footer dt")).join(", ").lower_ascii()
    == "scheme, user name, host, port, path, query, fragment, percent encoding"
}

test "a long link fits a phone, even when it's peeled" {
  set_time_limit(120s)  // Chromium lays out the long link again at each step.
  long = "x".repeat(60)
  tab = open_with("https://{long}.com@{long}.{long}.example/{long}?{long}=//{long}.example")
  tab.resize(340, 700)
  tab.click(css(".inviting"))
  expect tab.count(css(".found")) == 2 and not tab.overflows_horizontally(css("html"))
}

test "random use never breaks the page" {
  set_time_limit(120s)  // Chromium takes forty steps in one run.
  open_tab("/").run_random_steps(40)
}

test "a pasted link keeps its carriage return, which a field would drop" {
  tab = open_tab("/")
  tab.paste(field, "https://a.exa\r\nmple")
  expect tab.count(css(".piece .run-invisible")) == 2
    and tab.texts(css(".first-host")) == ["a.example"]
}
