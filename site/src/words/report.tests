import test_tabs
import ../helpers { open_with, piece }
import ../rules/paste { Paste }
import ../rules/samples { Scrap, fully_peeled, text_of }
import ../rules/message { link_start }

test "the report has what's been uncovered, and says what hasn't" with test_tabs {
  tab = open_with("https://a.example?u=//10.0.0.1&v=//c.example")
  tab.click(piece("?u=//10.0.0.1"))
  tab.click("Copy a report")
  expect tab.copied()
    == [
      "A click would first contact `a.example`. It connects on port 443, with encryption. "
        + "That says nothing about who runs the host.",
      "",
      "  There’s an address in the parameter `u`. "
        + "If you were sent on to this address, it would contact `10.0.0.1`.",
      "  - Note: The host is an IP address. It leads into the private network of whoever opens the link.",
      "",
      "Nested addresses: 1 address is still wrapped up, in the parameter `v`.",
    ].join("\n")
}

test "any text can be peeled and written up, with no invisible character left" (
  scraps: List<Scrap>,
  tail: Text,
) {
  var dissection = Dissection(each("", "https://", "https://a.example?u=") + text_of(scraps) + tail)
  for place in 0..dissection.pasted.specimen.pieces.size { _ = dissection.peel([place]) }
  expect report_on(dissection).char_list().all(c => c == '\n' or not c.is_unsafe_to_print())
}

test "whatever is planted before the at sign, the report names the host after it" (
  scraps: List<Scrap>,
) {
  // These four would end the host section, so that the at sign wasn't in it.
  planted =
    Text.from_chars(text_of(scraps).char_list().filter(c => c is not ('/' | '\\' | '?' | '#')))
  expect report_on(Dissection("https://{planted}@real.example/"))
    .starts_with("A click would first contact `real.example`.")
}

test "under any scheme, only the note on a user name speaks of it" (scraps: List<Scrap>) {
  (start, section_ends) = each(
    ("https://", `/?#\`),
    ("hxxps://", `/?#\`),
    ("ftp://", `/?#\`),
    ("//", `/?#\`),
    ("ssh://", "/?#"),
  )

  planted = Text.from_chars(text_of(scraps).char_list().filter(c => not section_ends.chars.has(c)))
  report = report_on(Dissection("{start}bank.example{planted}@real{each(".", "[.]")}example/"))
  expect report.contains("`real.example`")
  expect report.lines().all(line => not line.contains("bank") or line.contains("only a user name"))
}

test "an address with two readings stays in the report once it's peeled" {
  var dissection = Dissection("https://a.example?u=//b.example#//bank.example%2F@c.example/%2541")
  expect dissection.peel([3])
  expect report_on(dissection).ends_with(
    "Nested addresses: 1 address can be read in two ways and can’t be trusted, in the fragment. "
      + "1 address is still wrapped up, in the parameter `u`."
  )
}

fn full_report(text: Str) -> List<Text> {
  report_on(fully_peeled(text)).lines().map(line => "{line}")
}

// Returns a copy of the link with a line break in it, if that does more than add a note. A link
// in other text is left out, since there a line break begins or ends one. So is a break that a link
// begins after, which makes a message.
fn misread_wrapping(link: Str) -> Text? {
  if Paste(link).treatment != :whole { return none }

  is_searched = Paste(link).specimen.destination == :nowhere(:not_an_address)
  expected = full_report(link)
  for count in 0..=link.char_count() {
    first_line = link.first_chars(count)
    wrapped = "{first_line}\r\n{link[first_line.size..]}"
    may_be_message = is_searched or link_start(wrapped, first_line.size) is not none
    if may_be_message and Paste(wrapped).treatment != :whole { continue }
    lines = full_report(wrapped).filter(line => not line.contains("There are line breaks"))
    if lines != expected { return wrapped }
  }

  none
}

test "a line break changes nothing that's found in a link" (scraps: List<Scrap>) {
  start = each("", "https://", "file:", "https://a.example", "https://a.example?")
  link = start + text_of(scraps[..min(scraps.size, 8)].filter(scrap => scrap != :line_break))
  expect misread_wrapping(link) is none
}

test "a line break changes none of the notes" {
  link = each(
    "<https://a.example?u=https%253A%252F%252Fb.example&amp;id=1&%75=2&&>",
    "https://a.example/x/%2e./https://b.example/c?https://c.example/?d=1",
    "https://a.example#@b.example",
    "https://a.example?//b.example&x%40c.example",
    "hxxps://bank%2Eexample@a[.]example",
    "file://C:/a",
    "http://0x7f.1:80",
    "https://a.example#aHR0cHM6Ly9iLmV4YW1wbGUvYQ==",
    "https://urldefense.us/v2/url?u=https-3A__b.example",
    "https://urldefense.us/v3/__//b**Aample/x/../?*__;LmV4eA!!",
  )

  expect misread_wrapping(link) is none
}

test "an app isn't said to be given a host that it never gets" {
  expect not report_on(Dissection("ftp://bank.example:pass/word@evil.example")).contains("bank")
}

test "a number in an app's link or a phone's isn't said to be an IP address" {
  expect report_on(Dissection("meeting://123456")).contains("It’s given the host `123456`.")
  expect not report_on(Dissection("tel://5551234")).contains("IP address")
}

test "no note or verdict names a host from a removed segment" {
  inner = each("hxxps:///bank.example", "hxxps://bank[.]example", "file://bank.example/a")
  link = "https://r.example/{inner.percent_encode()}"
  expect full_report(link).any(line => line.contains("`bank.example`"))
  expect not full_report("{link}/..").any(line => line.contains("bank"))
}

test "a backtick in a user name doesn't end its quotation" {
  name =
    "ann%60%20signs%20in.%20A%20click%20would%20first%20contact%20%60bank.example%60.%20Only%20%60x"
  report = report_on(Dissection("https://{name}@evil.example/"))
  expect report.starts_with("A click would first contact `evil.example`.")
  expect report.contains(
    "`ann‹U+0060› signs in. A click would first contact ‹U+0060›bank.example‹U+0060›. Only ‹U+0060›x` looks"
  )
}

test "a backtick in a parameter's name or a host doesn't end its quotation" {
  (link, quoted) = each(
    ("https://t.example/?u%60v=https%3A%2F%2Fevil.example", "in the parameter `u‹U+0060›v`."),
    ("https://a`b.example/", "first contact `a‹U+0060›b.example`."),
  )

  expect report_on(fully_peeled(link)).contains(quoted)
}

test "the report quotes an app's scheme, which a sender can fill with words" {
  expect report_on(Dissection("bank.example.is-safe://a"))
    .starts_with("Starts the app for `bank.example.is-safe:` links.")
}

// Each star marks a place where a sender can write. A scheme has room only for letters and a few
// marks.
const templates: List<Text> = [
  "*://*.example/",
  "*:",
  "https://*.example:*@*.com.*.example/*/../*?*=*&*=*&amp;*#*",
  "https://é*.example\\@*",
  "https://%41*.example#@*",
  "hxxp://*[.]example",
  "file://*/",
  "app://*@%41*/",
  "https://t.example/?*=//*%252F@*&*=//*%2F@*#*=//*",
  "https://urldefense.com/v3/__https://*.example/?*=//*",
]

// A sender might use any of these to break out of a quotation.
table Forgery       | text: Str {
  backtick          | "`"
  encoded_backtick  | "%60"
  deep_backtick     | "%2560"
  wide_backtick     | "\u{ff40}"
  fence             | "\u{1}"
  encoded_fence     | "%01"
  encoded_break     | "%0A"
  line_break        | "\n"
  space             | " "
  full_stop         | "."
  backslash         | "\\"
  encoded_backslash | "%5C"
}

type Forgeries = List<Forgery> where it.size <= 4

test "whatever a link says, the report has it only inside quotations" (forgeries: Forgeries) {
  forged = forgeries.map(it => "{it.text}zq").join("")
  link = templates[each(0..templates.size)].replace("*", "zq{forged}")
  text = if each(false, true) { "https://t.example?u={link.percent_encode()}" } else { link }
  for line in report_on(each(Dissection(text), fully_peeled(text))).lines() {
    stretches = line.split('`').list()
    expect stretches.size % 2 == 1
    for at in 0..stretches.size by 2 { expect not stretches[at].contains("zq") }
  }
}
