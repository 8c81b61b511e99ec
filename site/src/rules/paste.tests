import ./samples { all_hosts_inside }

fn cuts(text: Str) -> Text {
  paste = Paste(text)
  "{paste.reading.name}: {paste.before}|{paste.specimen.text}|{paste.after}"
}

test "a link is picked out of text that isn't an address" {
  (before, link, after) = each(
    ("Reset password<", "HTTPS://A.example:8443/r", ">."),
    ("[Reset](", "https://a.example/r", ")."),
    ("Try ", "https://a.example", "."),
    ("see ", "https://t.example/?u=https://b.example", ""),
    ("see ", "https://a.example/(https://b.example", ") or www.c.example"),
    ("ann@b.example wrote “", "https://a.example", "” to bob@c.example"),
    ("Hi,\r\n", "https://a.example/wrapped", "\r\nover/lines"),
    ("see ", "https://", "..."),
  )

  expect cuts(before + link + after) == "picked_out: {before}|{link}|{after}"
}

test "a second link leaves nothing to name, even if it's the same" {
  text = "see https://a.example/?u=//c.example/{each(" or ", ".\n", "<", "\"", " (")}"
    + each("HTTP://b.example", "https://a.example/?u=//c.example/")
  expect cuts(text) == "several_links: {text}||" and all_hosts_inside(text).is_empty()
}

test "text with no link, or with any other verdict, is read whole" {
  text = each(
    "",
    "see www.t.example/?u=https://b.example",
    "https://a.example/my file.pdf",
    "https://a.example/x or https://b.example/y",
    "https://a.example or https://b.example",
    "<https://a.example>",
    "b.example/ see https://a.example",
    "Ask ann@b.example? https://a.example",
    "Link: https://a.example",
    "Hello\nhttps://a.example",
    "/see https://a.example",
  )

  expect cuts(text) == "whole: |{text}|"
}

test "the words round a link don't change what's found inside it" {
  expect all_hosts_inside("see https://t.example/?u=https://b.example ann@c.example")
    == ["b.example"]
  expect all_hosts_inside("see https://t.example/https://b.example and /..") == ["b.example"]
  expect all_hosts_inside("see <https://urldefense.com/v3/__https://b.example__;!!Ab$> __;")
    == ["b.example"]
}

test "a link isn't picked out if a quote or a bracket cuts it off from its at sign" {
  link = "https://{each("", "ann@")}bank.example{each("\"", "”", "<", ">", ":1.\"x")}@evil.example/"
  expect Paste(link).specimen.address.host == "evil.example"
  expect cuts("see {link}") == "whole: |see {link}|"
}

test "an at sign beyond the link's host section or its word hides no host" {
  after = each(
    "/>@ann",
    "?>@ann",
    "#>@ann",
    ">/@ann",
    `>\@ann`,
    "> @ann",
    "\nann@b.example",
    "\u{a0}@ann",
  )
  expect Paste("see <https://a.example{after}").specimen.address.host == "a.example"
}
