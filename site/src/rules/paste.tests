import ./samples { Scrap, fully_peeled, hosts_inside, text_of }

fn cuts(text: Str) -> Text {
  paste = Paste(text)
  "{paste.treatment.name}: {paste.before}|{paste.specimen.text}|{paste.after}"
}

test "a link is picked out of a message" {
  (before, link, after) = each(
    ("Reset password<", "HTTPS://A.example:8443/r", ">."),
    ("[Reset](", "https://a.example/r", ")."),
    ("Try ", "https://a.example", "."),
    ("see ", "https://t.example/?u=https://b.example", ""),
    ("see ", "https://a.example/(b.example", ") or www.c.example"),
    ("[", "https://a.example/x", "]"),
    ("b.example/ see ", "https://a.example", ""),
    ("Ask ann@b.example? ", "https://a.example", ""),
    ("ann@b.example<", "https://a.example", ">"),
    ("Hello\n", "https://a.example", ""),
    ("Hello\nLink: ", "https://a.example", ""),
    ("localhost:3000 sends me to ", "https://a.example", ""),
    ("/see ", "https://a.example", ""),
    ("ann@b.example wrote “", "https://a.example/", "” to bob@c.example"),
    ("Hi,\r\n", "https://a.example/wrapped", "\r\nover/lines"),
    ("see ", "https://", "..."),
  )

  expect cuts(before + link + after) == "picked_out: {before}|{link}|{after}"
}

test "a second link leaves nothing to name, even if it's the same" {
  text =
    "see https://a.example/?u=//c.example/{each(" or ", ".\n", "<", "\"", " (", "(", "[", "“")}"
      + each("HTTP://b.example", "https://a.example/?u=//c.example/")
  expect cuts(text) == "several_links: {text}||" and hosts_inside(text).is_empty()
}

test "a web address at the start of a message is one of its links" {
  first = each(
    "https://a.example/x",
    "HTTP://a.example",
    `https:\\a.example`,
    "ht\ntps:a.example",
    "https:",
  )
  (before, after) = each(("", ""), ("\u{200b}", ""), ("'", "'"), ("<", ">"))
  text = "{before}{first} or https://b.example/y{after}"
  expect cuts(text) == "several_links: {text}||"
}

test "text with no link after its first word, or with another scheme, is read whole" {
  text = each(
    "",
    "see www.t.example/?u=https://b.example",
    "https://a.example/my file.pdf",
    "https://a.example/(https://b.example) c.pdf",
    "https://a.example/ ?u=https://b.example",
    "<https://a.example>",
    "\u{200b} ( https://a.example/[https://b.example] )\n",
    "Link: https://a.example",
    "<Link:\nhttps://a.example>",
    "ftp://a.example https://b.example",
  )

  expect cuts(text) == "whole: |{text}|"
}

test "the words round a link don't change what's found inside it" {
  expect hosts_inside("see https://t.example/?u=https://b.example ann@c.example") == ["b.example"]
  expect hosts_inside("see https://t.example/https://b.example and /..") == ["b.example"]
  expect hosts_inside("see <https://urldefense.com/v3/__https://b.example__;!!Ab$> __;")
    == ["b.example"]
}

test "a link isn't picked out if a quote or a bracket cuts it off from its at sign" {
  link = "https://{each("", "ann@")}bank.example{each("\"", "”", "<", ">", ":1.\"x")}@evil.example/"
  expect Paste(link).specimen.address.host == "evil.example"
  expect cuts("see {link}") == "unclear_end: see {link}||"
  expect Paste("see https://d.example@>@").treatment == :unclear_end
}

test "a link isn't picked out if an at sign follows in its word or its open host section" {
  text = "see <https://a.example" + each(
    "/>@ann",
    "?>@ann",
    "#>@ann",
    ">/@ann",
    `>\@ann`,
    "/x>ann%40b.example",
    "> @ann",
    "\nann@b.example",
    "\u{a0}@ann",
    ":81” and, much later,\nto bob@c.example",
  )
  expect cuts(text) == "unclear_end: {text}||"
}

test "a link with no host yet isn't picked out if its host section runs on to an at sign" {
  text = "see https://{each("", "ann@")} @evil.example"
  expect cuts(text) == "unclear_end: {text}||"
}

test "an at sign beyond both the link's host section and its word hides no host" {
  after = each(
    "/> @ann",
    "?q> @ann",
    "#\u{a0}@ann",
    "? ann@b.example",
    "> /@ann",
    `> \@ann`,
    " #1 @ann",
    " ann%40b.example",
  )
  expect Paste("see <https://a.example{after}").specimen.address.host == "a.example"
}

table Bit       | text: Str {
  link          | "https://a.example"
  loud_link     | "HTTP://b.example/"
  inner_link    | "?u=https://c.example"
  word          | "é"
  at_sign       | "@"
  encoded_at    | "%40"
  slash         | "/"
  dots          | "/.."
  space         | " "
  line_break    | "\n"
  wide_space    | "\u{3000}"
  less_than     | "<"
  greater_than  | ">"
  opening       | "("
  closing       | ")"
  left_bracket  | "["
  right_bracket | "]"
  quote         | "\""
  opening_quote | "“"
  closing_quote | "”"
  full_stop     | "."
  question_mark | "?"
}

type Bits = List<Bit> where it.size <= 8

// This is the model, which goes through the text once, a character at a time.
fn modeled_cuts(text: Str) -> Text {
  var before = "", link = "", after = "", link_count = 0, previous: Char = ' '
  chars = text.char_list()
  for at, c in chars {
    ahead = Text.from_chars(chars[at..]).lower_ascii()
    is_start = " \n\u{3000}<([\"“".chars.has(previous)
      and (ahead.starts_with("http://") or ahead.starts_with("https://"))
    if is_start { link_count += 1 }
    is_stop = " \n\u{3000}<>\"”".chars.has(c) or (c == ']' and before.ends_with("["))
    if link_count == 0 {
      before.push_char(c)
    } else if after.is_empty() and not is_stop {
      link.push_char(c)
    } else {
      after.push_char(c)
    }

    previous = c
  }

  if link_count == 0 { return "whole: |{text}|" }
  if link_count > 1 { return "several_links: {text}||" }

  while ".,;:!?)".has(link[link.size - 1]) {
    after = link.last_bytes(1) + after
    link.truncate(link.size - 1)
  }

  word = after.replace("\u{3000}", " ").replace("\n", " ").cut(' ').0
  has_longer_user_name = Specimen(link + after).address.user != Specimen(link).address.user
  if word.has('@') or word.contains("%40") or has_longer_user_name {
    return "unclear_end: {text}||"
  }

  "picked_out: {before}|{link}|{after}"
}

// No text that's drawn has a margin at its start, or any scheme but http or https in its first
// word.
fn is_modeled_as_message(text: Str) -> Bool {
  if Specimen(text).destination == :nowhere(:not_an_address) { return true }

  spaced = text.lower_ascii().replace("\n", " ").replace("\u{3000}", " ").replace("<", " ")
  later = spaced.cut(' ').1 else return false
  " ([\"“".char_list().any(c => " {later}".contains("{c}http"))
}

test "any message is cut as the model cuts it" (first: Bits, rest: Bits) {
  text = each("a b,", "ann@e.example/", "https://e.example")
    + first.map(bit => bit.text).join("")
    + each("", " https://d.example")
    + rest.map(bit => bit.text).join("")
  expect cuts(text)
    == if is_modeled_as_message(text) { modeled_cuts(text) } else { "whole: |{text}|" }
}

type Scraps = List<Scrap> where it.size <= 8

test "a link that's picked out has the parts and layers that it has by itself" (scraps: Scraps) {
  start = each("https://", "HTTP://a.example/", "https://a.example?u=https://b.example")
  peeled = fully_peeled("see {start}{text_of(scraps)} ann@c.example/..")
  if peeled.pasted.treatment == :picked_out {
    alone = fully_peeled(peeled.pasted.specimen.text)
    expect peeled.pasted.specimen == alone.pasted.specimen and peeled.peelings() == alone.peelings()
  }
}

// None of these ends a host section, though most of them end a link in a message.
table Filler    | text: Str {
  quote         | "\""
  closing_quote | "”"
  less_than     | "<"
  greater_than  | ">"
  right_bracket | "]"
  full_stop     | "."
  closing       | ")"
  port          | ":1"
  letter        | "x"
  space         | " "
  line_break    | "\n"
  hair_space    | "\u{200a}"
}

type Fillers = List<Filler> where it.size <= 4

test "a message never makes a host of what's a user name in its link" (fillers: Fillers) {
  filler = fillers.map(it => it.text).join("")
  (outer, at_sign) = each(
    ("", "@"),
    ("https://t.example/?u=", "@"),
    ("https://t.example/", "%40"),
    ("https://t.example#", "@"),
  )

  // White space does end a link that has a path, as README.md warns.
  if not outer.is_empty() and filler.char_list().any(c => c.is_space()) { return }

  text = "see {each("", "<", "[")}{outer}https://bank.example{filler}{at_sign}evil.example/"
  hosts = hosts_inside(text) + [Paste(text).specimen.address.host]
  expect hosts.all(host => not host.contains("bank"))
}

test "whatever comes before a link in a message, no host but the link's is named" (scraps: Scraps) {
  start =
    each("bank.example/", "ann@bank.example", "<//bank.example", "1/", "see https://bank.example/")
  gap = each(" ", "\n", "<", "\u{a0}(", " x[")
  paste = Paste("{start}{text_of(scraps)}{gap}https://evil.example/x>")
  expect paste.specimen.destination.named_machine()?.text() is none | some("evil.example")
}

test "a link by itself is read whole, whatever links it holds" (bits: Bits) {
  rest = bits.filter(bit => bit is not (:space | :line_break | :wide_space | :less_than))
  link =
    each("https://t.example/", "t.example/", "//t.example?") + rest.map(bit => bit.text).join("")
  (before, after) = each(("", ""), (" \n<", ">\u{3000}"), ("( ", " )"))
  expect Paste(before + link + after).specimen.address.host == "t.example"
    and Paste(before + link + after).treatment == :whole
}
