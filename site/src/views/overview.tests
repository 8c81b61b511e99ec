import test_tabs { css, open_tab }
import ../helpers { open_with, piece, safelink }

with test_tabs

test "the tree grows as addresses are uncovered" {
  tab = open_tab("/")
  expect tab.count(css(".found")) == 0
  expect tab.is_visible("1 address is still wrapped up, in the parameter url.")
  tab.click(css(".inviting"))
  expect tab.is_visible("1 address is still wrapped up, in the parameter to.")
  tab.click(css(".inviting"))
  expect tab.texts(css(".found")) == [
    "safelinks.mailguard.example as pasted",
    "click.newsletter.example in the parameter url",
    "account-check.example in the parameter to",
  ]
  expect tab.texts(css("[aria-level='3'] b")) == ["account-check.example"]
  expect tab.is_visible("No more were spotted, but any host can still send you elsewhere.")
}

test "addresses side by side aren't shown as nested, and a half-peeled one is still wrapped" {
  tab = open_with("https://a.example?u=//b.example&v=%252F%252Fc.example")
  expect tab.is_visible("2 addresses are still wrapped up, in the parameter u and the parameter v.")
  tab.click(piece("&v=%252F%252Fc.example"))
  expect tab.is_visible("2 addresses are still wrapped up, in the parameter u and the parameter v.")
  tab.click("Peel another layer")
  tab.click(piece("?u=//b.example"))
  expect tab.texts(css("[aria-level='2'] b")) == ["b.example", "c.example"]
}

test "a row of the tree takes the focus to its plate" {
  tab = open_with("https://a.example?u=//b.example")
  tab.click(piece("?u=//b.example"))
  tab.click(css(".found b", text: "b.example"))
  expect tab.is_focused(css(".peeled"))
  tab.click(css(".found b", text: "a.example"))
  expect tab.is_focused(css(".pasted"))
}

test "a nested address's warnings are beside its own host, and its other notes aren't" {
  (plain, false_one) = ("?u=//10.0.0.1", "&v=//bank.example@0x7f.1/../x")
  tab = open_with("https://a.com.b.example{plain}{false_one}")
  tab.click(piece(plain))
  tab.click(piece(false_one))
  expect tab.texts(css(".overview .caution"))
    == ["The name before the @ is not the host", "This is an IP address in disguise"]
  expect tab.texts(css("[role='treeitem']:has(.caution) b")) == ["127.0.0.1"]
  expect tab.texts(css(".outcome .caution")) == ["A host name is read from the right"]
}

test "a host in the tree breaks at a dot too" {
  tab = open_with(safelink)
  tab.resize(390, 800)
  tab.click(css(".inviting"))
  first = tab.bounding_box(css("[aria-level='1'] .host-label:first-child"))
  last = tab.bounding_box(css("[aria-level='1'] .host-label:last-child"))
  expect last.y > first.y and last.height == first.height
}

test "an app's scheme and a backtick are drawn as they are, whatever the report does" {
  tab = open_with("app://a?u`v=ssh://b")
  tab.click(piece("?u`v=ssh://b"))
  expect tab.texts(css(".found")) == [
    "Starts the app for app: links as pasted",
    "Starts the app for ssh: links in the parameter u`v",
  ]
}

test "the summary gives each reason for a missing host, and then what's still wrapped up" {
  (path, query) =
    ("/https%3A%2F%2Fbank.example", "?a=https://urldefense.com/v3/__https://c.example")
  fragment = "#https://bank.example%2F@b.example"
  tab = open_with("https://r.example{path}/..{query}&w=//d.example/{fragment}")
  for text in [path, query, "/__https://c.example", fragment] { tab.click(piece(text)) }
  expect tab.texts(css(".found b")) == ["r.example", "urldefense.com"]
  expect tab.texts(css(".overview > p")) == [
    "1 address loses its host to dot segments, in the path. "
      + "1 address can be read in two ways and can’t be trusted, in the fragment. "
      + "1 wrapper is cut short or damaged, in the path. "
      + "1 address is still wrapped up, in the parameter w.",
  ]
}

test "an address that names no host has a row and a line that say what it does" {
  parameters: List<Text> = [
    "?u=file%3A%2F%2Ffiles.example%2Fshare", "&v=%2Flogin%3Fx%3D1", "&w=mailto%3Aann%40b.example",
  ]
  tab = open_with("https://t.example/{parameters.join("")}")
  for parameter in parameters { tab.click(piece(parameter)) }
  expect tab.texts(css(".found b"))
    == ["t.example", "files.example", "Stays on the same site", "Starts an email"]
  tab.click("Copy a report")
  line = "  There’s an address in the parameter `v`. Stays on the same site. "
    + "It names no host, so it leads to the site of whichever page it’s on."
  expect tab.copied() is some(report) and report.lines().has(line)
}

test "a long host is whole in the headline, and loses its middle in the tree and the report" {
  host = "{"a".repeat(50)}.{"b".repeat(50)}.example"
  tab = open_with("https://{host}/?u=https://{host}/")
  tab.click(piece("?u=https://{host}/"))
  expect tab.texts(css(".first-host")) == [host]
  in_tree = "{"a".repeat(30)}…{"b".repeat(22)}.example"
  expect tab.texts(css(".found b")) == [in_tree, in_tree]
  tab.click("Copy a report")
  in_report = "`{"a".repeat(45)}…{"b".repeat(37)}.example`."
  expect tab.copied() is some(report)
    and report.starts_with("A click would first contact {in_report}")
    and report.contains("it would contact {in_report}")
}
