// What the page makes of a link among other words.
import test_tabs { css }
import ../helpers { open_with, piece }

with test_tabs

const picked_out = "The link was picked out of other text."

test "a link is picked out of a question, and the summary and the report say so" {
  text = "Is this safe? https://a.example/x?id=1, she asks"
  tab = open_with(text)
  expect tab.texts(css(".first-host")) == ["a.example"]
  expect tab.texts(css(".piece.part-path")) == ["/x"]
  expect tab.texts(css(".piece.part-query")) == ["?id=1"]
  expect tab.texts(css(".piece.part-margin")) == ["Is this safe?", ", she asks"]
  expect tab.count(css(".part-margin .label[data-text='ignored']")) == 2
  expect tab.has_text(css(".outcome"), picked_out)
  tab.click("Copy a report")
  expect tab.copied() is some(report)
    and report.starts_with("A click would first contact `a.example`.")
    and report.contains(picked_out)
    and not report.contains("she asks")
}

test "brackets and a full stop are no part of the link" {
  (text, port, path) = each(
    ("Reset password<HTTPS://A.example:8443/r>.", 8443, "/r"),
    ("[Reset](https://a.example/r).", 443, "/r"),
    ("Try https://a.example.", 443, ""),
  )

  tab = open_with(text)
  expect tab.texts(css(".first-host")) == ["a.example"]
  expect tab.has_text(css(".outcome"), "on port {port},")
  expect tab.texts(css(".piece.part-path")).join("") == path
}

test "a link on a line of its own is peeled like any other" {
  tab = open_with("Hi,\nhttps://t.example/?u=https%3A%2F%2Fb.example\nThanks")
  expect tab.texts(css(".first-host")) == ["t.example"] and tab.count(css(".note")) == 0
  tab.click(piece("?u=https%3A%2F%2Fb.example"))
  expect tab.texts(css(".peeled .piece")).join("") == "https://b.example"
  expect tab.texts(css(".found b")) == ["t.example", "b.example"]
}

test "no host is named if there's more than one link" {
  text = "see https://a.example/x or https://b.example/y"
  tab = open_with(text)
  expect tab.texts(css(".outcome p")) == ["There’s more than one link", "Paste one at a time."]
  expect tab.is_visible("No host to name") and tab.count(css(".first-host, .part-host .label")) == 0
  expect tab.texts(css(".piece")) == [text]
  tab.click("Copy a report")
  expect tab.copied()
    == "There’s more than one link. Paste one at a time.\n\nNested addresses: None were looked for."
}

test "a link is picked out of a message whose first words read as an address" {
  before = each("Is this really from support@bank.example? ", "1/8/2027 Ann wrote ", "Hello\n")
  tab = open_with("{before}https://evil.example/x")
  expect tab.texts(css(".first-host")) == ["evil.example"]
  expect tab.has_text(css(".outcome"), picked_out)
}

test "a link is picked out of square brackets" {
  tab = open_with("see [https://a.example/x] now")
  expect tab.texts(css(".first-host")) == ["a.example"]
  expect tab.texts(css(".piece.part-path")) == ["/x"]
}

test "a label that's a link doesn't hide its target" {
  tab = open_with(
    each(
      "https://bank.example/login <https://evil.example/>",
      "https://bank.example/login<https://evil.example/>",
      "Sign in at https://bank.example/login [https://evil.example/]",
      "[Go to https://bank.example/](https://evil.example/)",
      "https://a.example/x\nhttps://b.example/y",
    )
  )
  expect tab.is_visible("There’s more than one link") and tab.count(css(".first-host")) == 0
}

test "a link by itself is read whole, and so is text that begins with another scheme" {
  (text, headline) = each(
    ("https://a.example/my file.pdf", "a.example"),
    ("<https://a.example/x>", "a.example"),
    ("https://a.exam\nple/x", "a.example"),
    (`https://t.example/?d={"u":"https://b.example"}`, "t.example"),
    (`javascript:open( "https://evil.example")`, "Runs a script"),
    ("Link: https://a.example", "Starts the app for link: links"),
  )

  tab = open_with(text)
  expect tab.texts(css(".headline")) == [headline] and not tab.screen().contains("picked out")
}

test "a link inside the link isn't a second one" {
  tab = open_with("see https://t.example/?u=https://b.example")
  expect tab.texts(css(".first-host")) == ["t.example"]
}

test "a broken link is said to be picked out too" {
  tab = open_with("see https://a.example:99999 please")
  expect tab.is_visible("This address is broken") and tab.has_text(css(".outcome"), picked_out)
}

test "nothing is picked out of an address, or of text with no link" {
  tab = open_with("https://a.example/my file.pdf")
  expect tab.texts(css(".piece.part-path")) == ["/my file.pdf"]
  expect not tab.screen().contains("picked out")
  expect open_with("see www.t.example/?u=https://b.example").is_visible("This isn’t a web address")
}

test "nothing is picked out of a peeled layer" {
  query = "?m=see%20https%3A%2F%2Fb.example"
  tab = open_with("https://t.example/{query}")
  tab.click(piece(query))
  expect tab.texts(css(".layers dd")).last() == "see https://b.example"
  expect tab.count(css(".peeled .part-host, .followed, .found")) == 0
}

test "no host is named from a link that an at sign may belong to" {
  text = each(
    "Go to https://bank.example @evil.example/",
    "Go to https://bank.example\n@evil.example/",
    "Go to https://bank.example\u{a0}@evil.example/",
    "Go to https://bank.example\u{200a}@evil.example/",
    "see https://a.example or write to ann@b.example",
    "Ask ann@bank.example? https://a.example or bob@b.example",
    "Is this safe? https://t.example/?u=https://bank.example\"@evil.example",
    "Is this safe? https://t.example/?u=https://bank.example\"%40evil.example",
  )

  tab = open_with(text)
  expect tab.is_visible("No host to name") and tab.count(css(".first-host, button.piece")) == 0
  expect tab.has_text(css(".outcome"), "Paste the link by itself")
  spaced = Text.from_chars(text.char_list().map(c => if c.is_space() { ' ' } else { c }))
  expect tab.texts(css(".piece.part-margin")) == [spaced]
  tab.click("Copy a report")
  expect tab.copied()
    == "It’s unclear where the link ends. An @ comes after it, and could change a host. Paste the "
      + "link by itself, without the words round it.\n\nNested addresses: None were looked for."
}

test "an at sign in another word leaves a link with a path alone" {
  tab = open_with(
    each(
      "see https://a.example/x or write to ann@b.example",
      `<a href="https://a.example/x">Reset</a>`,
    )
  )
  expect tab.texts(css(".first-host")) == ["a.example"]
}

test "an invisible character gets a warning next to a link, and only its sign elsewhere" {
  (before, warnings) = each(("\u{200b}", "Some characters are invisible"), ("see\u{200b} ", ""))
  tab = open_with("{before}https://a.example/")
  expect tab.texts(css(".first-host")) == ["a.example"]
  expect tab.attribute(css(".piece .run-invisible"), "data-sign") == "‹U+200B›"
  expect tab.texts(css(".caution")).join("") == warnings
}
