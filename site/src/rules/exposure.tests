import ./samples { clicked, host_after }

test "an address shows only when its last layer is off" {
  value = each("https%253A%252F%252Fa.example", "https://a.example%252Fb")
  expect hides_address(clicked(value, 0))
  expect host_after(value, 1) is none and can_peel(clicked(value, 1))
  expect host_after(value, 2) == "a.example"
}

test "an address that isn't encoded can be opened too" {
  expect can_peel(clicked("https://a.example", 0))
  expect host_after(each("https://a.example", "//a.example", "a.example/b"), 1) == "a.example"
  expect host_after(each("/login?next=1", "javascript:alert(1)"), 1) == ""
}

test "ordinary values aren't taken for addresses" {
  value = each("", "report.pdf", "ann@a.example", "ratio:3", "12:30", "1/2", "/home", "file:a.txt")
  expect not can_peel(clicked(value, 0))
}

test "peeling stops at an address, before its user name could become its host" {
  value = "https://bank.example%252F@a.example"
  expect host_after(value, 1) == "a.example" and not can_peel(clicked(value, 1))
}

test "with no scheme or slashes, a host has no punctuation but dots, hyphens and underscores" {
  mark = each("!\"$&'()*+,;=`\{}~\u{ff1b}".char_list())
  value = "a{mark}b.example/x".percent_encode()
  expect host_after(value, 1) is none and not hides_address(clicked(value, 0))
  expect host_after("{each("//", "https://")}{value}", 1) == "a{mark}b.example"
  expect host_after("a{mark}x%40b-c_d.example%2Fx", 1) == "b-c_d.example"
}

test "a host with no scheme that's still encoded takes another click" {
  value = "b%25C3%25BCcher.example%2Fx"
  expect host_after(value, 1) is none and host_after(value, 2) == "bücher.example"
}

test "text that's no address in any layer isn't said to have two readings" {
  expect not hides_address(clicked("a%2Fb;from=ann@b.example;next=https://c.example/", 0))
}

// These are all of ASCII's punctuation that doesn't end a host section, and some that's read as it.
table Joiner       | text: Str {
  exclamation_mark | "!"
  quote            | "\""
  dollar           | "$"
  percent          | "%"
  ampersand        | "&"
  apostrophe       | "'"
  opening          | "("
  closing          | ")"
  star             | "*"
  plus             | "+"
  comma            | ","
  hyphen           | "-"
  full_stop        | "."
  colon            | ":"
  semicolon        | ";"
  less_than        | "<"
  equals           | "="
  greater_than     | ">"
  at_sign          | "@"
  left_bracket     | "["
  right_bracket    | "]"
  caret            | "^"
  underscore       | "_"
  backtick         | "`"
  left_brace       | "\{"
  bar              | "|"
  right_brace      | "}"
  tilde            | "~"
  wide_semicolon   | "\u{ff1b}"
  wide_equals      | "\u{ff1d}"
  letter           | "a"
}

type Joiners = List<Joiner> where it.size <= 3

test "whatever text is in front of a nested link, no host but the link's is named" (
  joiners: Joiners,
) {
  front = each("1.2", "www.a") + joiners.map(it => "{it.text}x").join("")
  once = "{front}{each("https:", "http:\n")}//evil.example/".percent_encode()
  for peeled in 1..=3 {
    machine =
      address_in(clicked(each(once, once.percent_encode()), peeled))?.destination.named_machine()
    expect machine?.text() is none | some("evil.example")
  }
}
