// How the page peels Base64 and Proofpoint's wrappers, and names the kinds of layer.
import test_tabs { css, open_tab }
import ../helpers { open_with, piece, safelink }

with test_tabs

test "the plate and the report name what came off, and nothing for an address that's only opened" {
  tab = open_with("https://a.example?u=%252F%252Fb.example&v=//c.example")
  tab.click(piece("?u=%252F%252Fb.example"))
  expect tab.texts(css(".kinds")) == ["percent encoding"]
  tab.click("Peel another layer")
  tab.click(piece("&v=//c.example"))
  expect tab.texts(css(".kinds")) == ["percent encoding, then percent encoding"]
  tab.click("Copy a report")
  expect tab.copied() is some(report)
    and report.contains("`b.example`.\n  - Peeled off: percent encoding, then percent encoding.\n")
    and report.contains("`c.example`.\n\n")
}

const tagged = ".piece:has(.inviting)"

test "one click opens Bing's link, and an email address in Base64 is left alone" {
  (link, email) = ("&u=a1aHR0cHM6Ly9iLmV4YW1wbGUvP3E9JTQx", "&e=YW5uQGIuZXhhbXBsZQ")
  tab = open_with("https://www.bing.com/ck/a?p=abc{link}{email}")
  expect tab.texts(css(tagged)) == [link] and tab.count(css(".hint")) == 1
  expect tab.is_visible("1 address is still wrapped up, in the parameter u.")
  tab.click(piece(email))
  expect tab.count(css(".peeled")) == 0
  tab.click(piece(link))
  expect tab.texts(css(".peeled .piece")).join("") == "https://b.example/?q=%41"
  expect tab.texts(css(".kinds")) == ["Base64"]
}

test "percent encoding and Base64 come off a click at a time, and can be put back" {
  query = "?r=aHR0cHMlM0ElMkYlMkZiLmV4YW1wbGU%3D"
  tab = open_with("https://t.example/c{query}")
  for layer in ["aHR0cHMlM0ElMkYlMkZiLmV4YW1wbGU=", "https%3A%2F%2Fb.example"] {
    tab.click(piece(query))
    expect tab.texts(css(".layers dd")).last() == layer
    expect tab.is_visible("1 address is still wrapped up, in the parameter r.")
  }

  tab.click(piece(query))
  expect tab.texts(css(".peeled .piece")).join("") == "https://b.example"
  expect tab.texts(css(".kinds")) == ["percent encoding, then Base64, then percent encoding"]
  expect tab.texts(css(".found b")) == ["t.example", "b.example"]
  tab.click("Put a layer back")
  expect tab.count(css(".found")) == 0
  expect tab.texts(css(".kinds")) == ["percent encoding, then Base64"]
}

test "a padded fragment opens in one click, and its user name isn't taken for its host" {
  tab = open_with("https://t.example/#aHR0cHM6Ly9iYW5rLmV4YW1wbGVAZXZpbC5leGFtcGxlLw==")
  tab.click(css(".piece.part-fragment"))
  expect tab.texts(css(".peeled .piece")).join("") == "https://bank.example@evil.example/"
  expect tab.texts(css(".peeled h2")) == ["Inside the fragment"]
  expect tab.texts(css(".found b")) == ["t.example", "evil.example"]
  expect tab.texts(css("[aria-level='2'] .caution")) == ["The name before the @ is not the host"]
}

test "a plus sign in Base64 isn't said to be left as it is" {
  tab = open_with("https://t.example/?u=aHR0cHM6Ly9iLmV4YW1wbGUvfn5+")
  tab.click(css(tagged))
  expect tab.texts(css(".peeled .piece")).join("") == "https://b.example/~~~"
  expect tab.count(css(".remark")) == 0
}

test "no host is named from Base64 or a wrapper that dot segments remove" {
  link = each(
    "https://t.example/aHR0cHM6Ly9iLmV4YW1wbGUv/../x",
    "https://urldefense.com/v3/__https://bank.example/../evil.example__;!!Ab$",
  )

  tab = open_with(link)
  tab.click(css(tagged))
  expect tab.count(css(".peeled .part-host, .followed, .found")) == 0
  expect tab.has_text(css(".remark"), "Dot segments cancel the segment that holds its host")
  expect tab.is_visible("1 address loses its host to dot segments, in the path.")
}

const v2_rest = "/v2/url?u=https-3A__my-2Dshop.example_a-5Fb-3Fq-3D-2541-2D41&d=Dw"

test "one click on u opens Proofpoint's version 2" {
  tab = open_with("https://urldefense.proofpoint.com{v2_rest}")
  expect tab.is_visible("1 address is still wrapped up, in the parameter u.")
  tab.click(css(tagged))
  expect tab.texts(css(".peeled .piece")).join("") == "https://my-shop.example/a_b?q=%41-41"
  expect tab.texts(css(".kinds")) == ["Proofpoint v2"]
}

test "no address is spotted where the host only looks like Proofpoint's" {
  tab = open_with("https://urldefense.proofpoint.com{each("@", ".")}evil.example{v2_rest}")
  expect tab.count(css(".hint")) == 0
  expect tab.is_visible("None were spotted, but any host can still send you elsewhere.")
}

test "a wrapper is listed as it was written" {
  tab = open_with("https://urldefense.com/v2/url?u=a_-2541")
  tab.double_click(piece("?u=a_-2541"))
  expect tab.texts(css(".layers dd")) == ["a_-2541", "a/%41", "a/A"]
  expect tab.texts(css(".kinds")) == ["Proofpoint v2, then percent encoding"]
  tab.click("Put a layer back")
  expect tab.texts(css(".kinds")) == ["Proofpoint v2"]
}

test "one click on the path opens all of Proofpoint's version 3, though it runs into the query" {
  link = "https://urldefense.com/v3/__https://b.example/a*20b?x=1&y=c**Ad*top__;JSsrIw!!Ab!cd$"
  tab = open_with(link)
  expect tab.texts(css(".piece.part-path")) == ["/v3", "/__https://b.example/a*20b"]
  expect tab.texts(css(".piece.part-query")) == ["?x=1", "&y=c**Ad*top__;JSsrIw!!Ab!cd$"]
  expect tab.is_visible("1 address is still wrapped up, in the path.")
  tab.click(css(tagged))
  expect tab.texts(css(".peeled .piece")).join("") == "https://b.example/a%20b?x=1&y=c++d#top"
  expect tab.texts(css(".kinds")) == ["Proofpoint v3"] and tab.count(css(".remark")) == 0
  expect tab.texts(css(".pasted .piece")).join("") == link
  tab.click("Close the path")
  expect tab.is_visible("1 address is still wrapped up, in the path.")
}

const v3_tracker = "https://urldefense.com/v3/__https://t.example/?u=https://b.example"

test "the path's piece is the only way into version 3" {
  tab = open_with("{v3_tracker}__;!!Ab$")
  expect tab.is_visible("1 address is still wrapped up, in the path.")
  expect tab.texts(css(".piece.part-query")) == ["?u=https://b.example__;!!Ab$"]
  expect tab.count(css("button.part-query, .part-query .hint")) == 0
  tab.click(piece("/__https://t.example/"))
  tab.click(css(".peeled .piece.part-query"))
  expect tab.texts(css(".found b")) == ["urldefense.com", "t.example", "b.example"]
  expect tab.is_visible("No more were spotted, but any host can still send you elsewhere.")
}

test "no click names a host from the query of a damaged wrapper" {
  tab = open_with(v3_tracker)
  expect tab.texts(css("button.piece")) == ["/__https://t.example/"]
  tab.click(piece("?u=https://b.example"))
  tab.click(piece("/__https://t.example/"))
  expect tab.count(css(".peeled")) == 1 and tab.count(css(".found, .followed")) == 0
  expect tab.is_visible("1 wrapper is cut short or damaged, in the path.")
}

test "a star that stands for an at sign ends a user name" {
  tab = open_with("https://urldefense.com/v3/__https:/bank.example*evil.example/__;QA!!Ab$")
  tab.click(css(tagged))
  expect tab.texts(css(".piece.part-user")) == ["bank.example@"]
  expect tab.texts(css(".found b")) == ["urldefense.com", "evil.example"]
}

test "a wrapper that's cut short or damaged says so, and names no host" {
  rest = each(
    "https://bank.example",
    "https://bank.example/*__;!!Ab$",
    "https://evil.example__;!!Ab$@bank.example__;!!Ab$",
  )

  tab = open_with("https://urldefense.com/v3/__{rest}")
  tab.click(css(tagged))
  expect tab.has_text(css(".remark"), "wrapper is cut short or damaged")
  expect tab.count(css(".peeled .part-host, .followed, .found, .kinds, .again")) == 0
  expect tab.texts(css(".layers dd")) == [rest] and tab.texts(css(".count")) == ["As written"]
  tab.click("Copy a report")
  expect tab.copied() is some(report)
    and report.ends_with(": 1 wrapper is cut short or damaged, in the path.")
    and not report.contains("example")
}

test "layers of different kinds are opened inside one another, and the first host stays" {
  tab = open_with(safelink)
  for _ in 0..3 { tab.click(css(tagged)) }
  expect [2, 3, 4].flat_map(level => tab.texts(css("[aria-level='{level}'] b")))
    == ["urldefense.proofpoint.com", "t.example", "b.example"]
  expect tab.texts(css(".peeled h2"))
    == ["Inside the parameter url", "Inside the parameter u", "Inside the path"]
  expect tab.texts(css(".first-host")) == ["nam02.safelinks.protection.outlook.com"]
  tab.click("Copy a report")
  expect tab.copied() is some(report)
    and report.lines().filter(line => line.contains("Peeled off")) == [
      "  - Peeled off: percent encoding.",
      "    - Peeled off: Proofpoint v2.",
      "      - Peeled off: Base64.",
    ]
}

test "an example shows both of Proofpoint's versions and Base64" {
  tab = open_tab("/")
  tab.click("Proofpoint and Base64")
  for _ in 0..3 { tab.click(css(tagged)) }
  expect tab.texts(css(".kinds")) == ["Proofpoint v3", "Proofpoint v2", "Base64"]
  expect tab.texts(css(".found b")).last() == "parcel-fees.example"
  expect tab.is_visible("No more were spotted, but any host can still send you elsewhere.")
}

test "a damaged wrapper stays as it was written, however often it's clicked" {
  wrapped = "https://b.example/%2541*"
  tab = open_with("https://urldefense.com/v3/__{wrapped}")
  tab.click(piece("/__{wrapped}"))
  expect tab.attribute(css(".hint"), "data-text") == "Cut short or damaged ↓"
  plate = tab.texts(css(".peeled"))
  tab.click(piece("/__{wrapped}"))
  expect tab.texts(css(".peeled")) == plate and tab.texts(css(".count")) == ["As written"]
  expect not tab.is_visible("Peel another layer") and not tab.is_visible("Put a layer back")
  tab.click("Copy")
  expect tab.copied() == wrapped
}
