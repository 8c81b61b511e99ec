import test_tabs { css }
import ../helpers { open_with, piece }

with test_tabs

test "a note is pinned to its pieces, which light up when it's pointed at" {
  tab = open_with("https://bank.example:x@a.example/b")
  expect tab.texts(css(".note h3")) == ["The name before the @ is not the host"]
  expect tab.count(css(".piece .pin")) == 2
  expect tab.attribute(css(".piece.part-user .pin"), "data-text") == "1"
  tab.hover(css(".note"))
  expect tab.texts(css(".lit")) == ["bank.example", ":x@"]
  tab.hover(css("h1"))
  expect tab.count(css(".lit")) == 0
}

test "a nested address has notes of its own" {
  tab = open_with("https://a.example?u=//bank.example%40b.example")
  expect tab.count(css(".note")) == 0
  tab.click(piece("?u=//bank.example%40b.example"))
  expect tab.has_text(css(".peeled .note"), "The host is b.example.")
}

test "warnings come first, and each note has its own number and its own pieces" {
  tab = open_with("https://a.example/../b?c=1&d=\u{200b}&c=2")
  expect tab.texts(css(".note h3"))
    == ["Some characters are invisible", "The path has dot segments", "A parameter is repeated"]
  expect tab.texts(css(".note:has([data-text='3']) h3")) == ["A parameter is repeated"]
  expect tab.texts(css(".piece:has([data-text='3'])")) == ["?c=1", "&c=2"]
  tab.hover(css(".note", showing: "dot segments"))
  expect tab.texts(css(".lit")) == ["/.."]
}
