fn sent(written: Str) -> Text { Machine.read(written)?.text() else "refused" }

test "a name is lowercased and decoded once" {
  expect sent("WWW.Ex%61mple.\ncom.") == "www.example.com."
  expect sent("ex%2561mple.com") == "refused"
}

test "an international name is looked up in Punycode" {
  expect sent(each("MÜNCHEN.de", "mu\u{308}nchen.de", "m%C3%BCnchen.de")) == "xn--mnchen-3ya.de"
  expect sent("faß.de") == "xn--fa-hia.de"
  expect Machine.read("XN--mnchen-3ya.de")
    == some(:named(Name { ascii: "xn--mnchen-3ya.de", readable: "münchen.de" }))
}

test "decorated and invisible characters come out plain" {
  expect sent("ⓔｘa\u{ad}m\u{200b}𝐩le。com") == "example.com"
}

test "an ASCII name is read the same with or without a soft hyphen" {
  name = "a{Char(u8(each(0..128)))}b.example"
  expect sent(name) == sent("{name}\u{ad}")
}

test "an IP address has many spellings" {
  expect sent(each("127.0.0.1.", "127.1", "2130706433", "0x7F.0x.1", "0177.0.0.01")) == "127.0.0.1"
  expect sent("4294967295") == "255.255.255.255"
  expect sent("[2001:DB8:0:0::1]") == "[2001:db8::1]"
  expect sent("1.2.3.4.example") == "1.2.3.4.example"
}

test "a host that a browser refuses is refused" {
  expect sent(each("", "a b", "a%40b", "a＠b", "a\u{ff0f}b", "%FF", "\u{ad}", "a\u{202e}b", "⒈com"))
    == "refused"
  expect sent(each("ü.xn--", "ü.xn--a", "ü.xn--abc-", "\u{301}a")) == "refused"
  expect sent(each("\u{1a}", "ü".repeat(64))) == "refused"
  expect sent(each("256.0.0.1", "4294967296", "1.2.3.4.5", "a.1", "09", "1..1")) == "refused"
  expect sent(each("[1.2.3.4]", "[::1", "[::1]a", "99999999999999999999")) == "refused"
}

test "a host that Chromium contacts isn't called broken" {
  name = "{each("xn--", "xn--a", "xn--abc-")}.example"
  expect sent(name) == name
  expect sent("\u{200b}[::FFFF:1.2.3.4]") == "[::ffff:102:304]"
}

test "an IPv4 address may be disguised inside an IPv6 one" {
  expect sent("[::ffff:{each("0x7f.0.0.1", "0177.0.0.01")}]") == "[::ffff:7f00:1]"
}

test "the host that is sent names the same machine" (written: Text) {
  machine = Machine.read(written) else return
  expect Machine.read(machine.text()) == machine
}

type Letter = Int where 0 <= it < 37
type Label = List<Letter> where 1 <= it.size <= 63

// The claims about a destination would all hold if every host were refused.
test "an ordinary name is sent as it's written, in lower case" (labels: List<Label>) {
  letters = "abcdefghijklmnopqrstuvwxyz0123456789-"
  name = labels.map(label => label.map(at => letters[at..at + 1]).join("") + ".").join("") + "com"
  expect sent(name) == name and sent(name.upper_ascii()) == name
}

test "an IPv4 address is the same in dots, in decimal and in hex" (number: u32) {
  dotted = [24, 16, 8, 0].map(shift => "{u8.wrap(number >> shift)}").join(".")
  expect sent(each(dotted, "{number}", "0x{number.hex(1)}")) == dotted
}
