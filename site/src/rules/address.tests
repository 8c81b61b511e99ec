import ./samples { Scrap, text_of }

// Writes the parts from the scheme to the fragment, with a bar between them.
fn cuts(text: Str) -> Text {
  it = split(text)
  [it.scheme, it.slashes, it.user, it.host, it.port, it.path, it.query, it.fragment].join("|")
}

test "an address is cut into its parts" {
  expect cuts("https://ann:pw@a.example:8080/b/c?q=1#top")
    == "https:|//|ann:pw@|a.example|:8080|/b/c|?q=1|#top"
  expect cuts("http://[::1]:80") == "http:|//||[::1]|:80|||"
  expect cuts("http://a.example#b?c") == "http:|//||a.example||||#b?c"
  expect cuts("") == "|||||||"
}

test "the host follows the last at sign of the host section" {
  expect split("https://bank.example@b.example@c.example/").host == "c.example"
  expect split("https://bank.example:443@c.example/").host == "c.example"
  expect split("https://bank.example%2F@c.example/").host == "c.example"
  expect split("bank.example:x@c.example/").host == "c.example"
  expect split("https://bank.example@").host == ""
}

test "an at sign after the host section changes nothing" {
  expect split("https://a.example{each("/", "\\", "?", "#")}@b.example").host == "a.example"
}

test "a backslash is a slash only under a special scheme" {
  expect cuts(`https:\\a.example\b`) == `https:|\\||a.example||\b||`
  expect split(`app://a.example\@b.example`).host == "b.example"
}

test "a web address may have any number of slashes, and others need two" {
  expect split("https:{each("", "/", "////")}a.example").host == "a.example"
  expect cuts("file:///etc/hosts") == "file:|//||||/etc/hosts||"
  expect cuts("mailto:ann@a.example") == "mailto:|||||ann@a.example||"
  expect cuts("com.example.app:/done") == "com.example.app:|||||/done||"
}

test "the scheme may be missing" {
  expect cuts("a.example:8080/b") == "|||a.example|:8080|/b||"
  expect cuts("localhost:3000") == "|||localhost|:3000|||"
  expect cuts("//a.example/b") == "|//||a.example||/b||"
  expect cuts("/b?c") == "|||||/b|?c|"
  expect cuts("../b") == "|||||../b||"
  expect cuts("tel:112") == "tel:|||||112||"
}

test "line breaks stay in the parts, and move no cut" {
  expect cuts("ht\ntps:/\n/a.exa\nmple/b") == "ht\ntps:|/\n/||a.exa\nmple||/b||"
}

test "spaces and brackets round a link are set aside" {
  address = split("\u{200b} <https://a.example>\n")
  expect (address.before, address.host, address.after) == ("\u{200b} <", "a.example", ">\n")
  expect split("“https://a.example”").host == "a.example"
}

test "any text can be split" (scraps: List<Scrap>, tail: Text) {
  text = text_of(scraps) + tail
  address = split(text)
  expect address.before + cuts(text).replace("|", "") + address.after == text.replace("|", "")
}

test "a link may begin on the line after its opening bracket" {
  address = split("<\nhttps://a.example\n>")
  expect (address.before, address.host, address.after) == ("<\n", "a.example", "\n>")
}
