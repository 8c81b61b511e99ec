// What the page says when an at sign or a dot segment puts a nested host in doubt.
import test_tabs { css }
import ../helpers { open_with, piece }

with test_tabs

test "peeling never turns a user name that's in plain sight into a host" {
  fragment = "#https://bank.example%2F@b.example"
  tab = open_with("https://a.example{fragment}")
  expect tab.is_visible("1 address is still wrapped up, in the fragment.")
  tab.click(piece(fragment))
  expect tab.texts(css(".layers dd"))[1] == "https://bank.example/@b.example"
  expect tab.texts(css(".piece.part-host")) == ["a.example"]
  expect tab.has_text(css(".remark"), "can be read in two ways")
  expect tab.is_visible("1 address can be read in two ways and can’t be trusted, in the fragment.")
}

test "peeling names no host that an at sign after the ampersand would make a user name" {
  tab = open_with("https://t.example/?https://bank.example&x@evil.example/")
  tab.click(piece("?https://bank.example"))
  expect tab.texts(css(".piece.part-host")) == ["t.example"] and tab.count(css(".followed")) == 0
  expect tab.has_text(css(".peeled"), "so no host is named. An @ comes after this piece")
  expect tab.is_visible(
    "1 address can be read in two ways and can’t be trusted, in the query. "
      + "1 address is still wrapped up, in the query."
  )
  tab.click(piece("&x@evil.example/"))
  expect tab.texts(css(".peeled .part-host")) == ["evil.example"]
}

test "a plate says so if peeling has disturbed a user name further in" {
  query = "?https://u.example?https://bank.example%2F@evil.example"
  tab = open_with("https://t.example{query}")
  tab.click(piece(query))
  expect tab.texts(css(".piece.part-host")) == ["t.example"]
  expect tab.has_text(css(".remark"), "so no host is named. There’s another address inside it")
  expect tab.is_visible("1 address can be read in two ways and can’t be trusted, in the query.")
}

test "an at sign in a later parameter's value is remarked on, and the host is named" {
  tab = open_with("https://t.example/?u=https://a.example&email=ann@b.example")
  tab.click(piece("?u=https://a.example"))
  expect tab.texts(css(".peeled .part-host")) == ["a.example"]
  expect tab.has_text(css(".peeled"), "This takes the address to end at the next &")
  tab.click("Copy a report")
  expect tab.copied()?.contains("- Note: This takes the address to end at the next &") == true
}

const removal = "the browser removes that text before it sends the request"

test "no host is named from a segment that dot segments remove" {
  path = "/https://bank.example{each("/..", "/x/../..")}/evil.example"
  tab = open_with("https://r.example{path}")
  tab.click(piece(path))
  expect tab.texts(css(".first-host")) == ["r.example"]
  expect tab.has_text(css(".pasted .note"), "asks for is /https://evil.example.")
  expect tab.texts(css(".piece.part-host")) == ["r.example"]
  expect tab.count(css(".followed")) == 0 and tab.count(css(".found")) == 0
  expect tab.has_text(css(".peeled"), removal)
  expect tab.is_visible("1 address loses its host to dot segments, in the path.")
  tab.click("Copy a report")
  expect tab.copied() is some(report)
    and report.ends_with("1 address loses its host to dot segments, in the path.")
    and not report.contains("bank")
}

test "an encoded address that's removed names no host, and the one after it does" {
  (removed, kept) = ("/https%3A%2F%2Fbank.example", "/https%3A%2F%2Fevil.example")
  tab = open_with("https://r.example/go{removed}/%2e%2E{kept}")
  tab.click(piece(removed))
  expect tab.count(css(".followed")) == 0 and tab.has_text(css(".peeled"), removal)
  tab.click(piece(kept))
  expect tab.texts(css(".piece.part-host")) == ["r.example", "evil.example"]
  expect tab.texts(css(".found b")) == ["r.example", "evil.example"]
}

test "dot segments remove a host from a nested address's path too" {
  query = "?u=https%3A%2F%2Fr.example%2Fhttps%3A%2F%2Fbank.example%2F..%2Fevil.example"
  tab = open_with("https://q.example/{query}")
  tab.click(piece(query))
  tab.click(piece("/https://bank.example/../evil.example"))
  expect tab.texts(css(".piece.part-host")) == ["q.example", "r.example"]
  expect tab.texts(css(".found b")) == ["q.example", "r.example"]
  expect tab.has_text(css(".peeled.part-path"), removal)
}

test "a removed address says so from the first click, and each click still takes off one layer" {
  tab = open_with("https://r.example/%252F%252Fbank.example/../caf%C3%A9/..")
  tab.click(piece("/%252F%252Fbank.example"))
  expect tab.texts(css(".layers dd")) == ["%252F%252Fbank.example", "%2F%2Fbank.example"]
  expect tab.has_text(css(".peeled"), removal)
  tab.click("Peel another layer")
  tab.click(piece("/caf%C3%A9"))
  expect tab.texts(css(".layers dd"))[2..] == ["//bank.example", "caf%C3%A9", "café"]
  expect tab.count(css(".remark")) == 1 and tab.has_text(css("#plate-2"), removal)
  expect tab.is_visible("1 address loses its host to dot segments, in the path.")
}

test "a host that dot segments remove isn't also said to have two readings" {
  path = "/https://bank.example%2F@evil.example/.."
  tab = open_with("https://r.example{path}")
  tab.click(piece(path))
  expect tab.count(css(".remark")) == 1 and tab.has_text(css(".remark"), removal)
  expect tab.texts(css(".overview > p"))
    == ["1 address loses its host to dot segments, in the path."]
  expect not tab.screen().contains("two ways")
}
