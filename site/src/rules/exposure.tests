import ./samples { clicked }

fn host_inside(value: Str, peeled: Size) -> Text? {
  address_in(clicked(value, peeled))?.address.host
}

test "an address shows only when its last layer is off" {
  value = each("https%253A%252F%252Fa.example", "https://a.example%252Fb")
  expect hides_address(clicked(value, 0))
  expect host_inside(value, 1) is none and can_peel(clicked(value, 1))
  expect host_inside(value, 2) == "a.example"
}

test "an address that isn't encoded can be opened too" {
  expect can_peel(clicked("https://a.example", 0))
  expect host_inside(each("https://a.example", "//a.example", "a.example/b"), 1) == "a.example"
  expect host_inside(each("/login?next=1", "javascript:alert(1)"), 1) == ""
}

test "ordinary values aren't taken for addresses" {
  value = each("", "report.pdf", "ann@a.example", "ratio:3", "12:30", "1/2", "/home", "file:a.txt")
  expect not can_peel(clicked(value, 0))
}

test "peeling stops at an address, before its user name could become its host" {
  value = "https://bank.example%252F@a.example"
  expect host_inside(value, 1) == "a.example" and not can_peel(clicked(value, 1))
}

test "no host is named where decoding would end the host section inside a user name" {
  (value, peeled) = each(
    ("https://bank.example%2F@evil.example/", 1),
    ("www.bank.example%2F@evil.example/", 1),
    ("www.bank.example%3F@evil.example", 1),
    ("bank.example:80%2F@evil.example", 1),
    ("ftp:bank.example%23@evil.example", 1),
    ("https%3A%2F%2Fbank.example%5C@evil.example/", 1),
    ("https%3A%2F%2Fbank.example%5C@%65vil.example/", 1),
    ("https%3A%2F%2Fbank.example%5C@a;b.evil.example/", 1),
    // These show their user names only once a layer is off.
    ("www.bank.example%252F%40evil.example", 2),
    ("%2F%2Fbank.example%252F%40evil.example%252Fa", 2),
  )

  expect Exposure.of(clicked(value, peeled)) == :doubted(:two_readings(:lost_user_name))
}

test "an at sign that an encoder left in a path or a query hides no host" {
  value = "https%3A%2F%2Fa.example%2F{each("@ann.lee", "@ann%2Fposts", "%3Fto%3Dann@b.example")}"
  expect host_inside(value, 1) == "a.example"
  expect host_inside("%2Flogin%3Fto%3Dann@b.example", 1) == ""
  expect Exposure.of(clicked("sales%2Fsupport@b.example", 1)) == :text
}

test "with no scheme or slashes, a host has no punctuation but dots, hyphens and underscores" {
  mark = each("!\"$&'()*+,;=`\{}~\u{ff1b}".char_list())
  value = "a{mark}b.example/x".percent_encode()
  expect host_inside(value, 1) is none and not hides_address(clicked(value, 0))
  expect host_inside("{each("//", "https://")}{value}", 1) == "a{mark}b.example"
  expect host_inside("a{mark}x%40b-c_d.example%2Fx", 1) == "b-c_d.example"
}

test "a host with no scheme that's still encoded takes another click" {
  value = "b%25C3%25BCcher.example%2Fx"
  expect host_inside(value, 1) is none and host_inside(value, 2) == "bücher.example"
}

test "text that's no address in any layer isn't said to have two readings" {
  expect not hides_address(clicked("a%2Fb;from=ann@b.example;next=https://c.example/", 0))
}

// These are all of ASCII's punctuation that doesn't end a host section, and some that's read as it.
const joiners = "!\"$%&'()*+,-.:;<=>@[]^_`\{|}~\u{ff1b}\u{ff1d}a".char_list()

type Picks = List<u8> where it.size <= 3

test "whatever text is in front of a nested link, no host but the link's is named" (picks: Picks) {
  set_time_limit(120s)
  front = each("1.2", "www.a") + picks.map(pick => "{joiners[Int(pick) % joiners.size]}x").join("")
  once = "{front}{each("https:", "http:\n")}//evil.example/".percent_encode()
  for peeled in 1..=3 {
    machine =
      address_in(clicked(each(once, once.percent_encode()), peeled))?.destination.named_machine()
    expect machine?.text() is none | some("evil.example")
  }
}
