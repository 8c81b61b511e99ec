// Works out which machine a host names, however it's spelled (URL Standard, section 3.5).
import addr { Addr }
import ./idna { Name, normalize }
import ./scheme { without_breaks }

pub type Machine = named(Name) | numbered(Addr)

const forbidden = ascii_set(" #%/:<>?@[\\]^|")

// Returns none if a browser would refuse the host.
pub fn Machine.read(written: Str) -> Machine? {
  // Not even an encoded or a full-width at sign gets text before it shown as a host.
  claim if result is some(:named(name)) { not name.ascii.has('@') }

  host = try without_breaks(written).percent_decode()
  if normalize(host).strip_prefix("[") is some(rest) {
    return :numbered(try read_ipv6(try rest.strip_suffix("]")))
  }

  name = try Name.read(host)
  if name.ascii.is_empty() or name.ascii.bytes.any(c => forbidden.has(c)) { return none }

  labels = name.ascii.trim_suffix(".").split('.').list()
  if is_number(labels[labels.size - 1]) { :numbered(try read_ipv4(labels)) } else { :named(name) }
}

// Returns the host as a browser would send it.
pub fn Machine.text(self) -> Text {
  match self {
    :named(name) => name.ascii
    // Browsers write an IPv4 address inside an IPv6 one in hex, where `addr` would use dots.
    :numbered(:v6(0, low)) if low >> 32 == 0xffff =>
      "[::ffff:{u16.wrap(low >> 16).hex(1)}:{u16.wrap(low).hex(1)}]"
    :numbered(number) => if number is :v4(_) { "{number}" } else { "[{number}]" }
  }
}

// Chromium lets an IPv4 address at the end be in hex or octal, if it has all four numbers.
fn read_ipv6(text: Str) -> Addr? {
  (groups, some(last)) = text.cut_last(':') else return none
  labels = last.split('.').list()
  if labels.size == 4 { addr.parse("{groups}:{try read_ipv4(labels)}") } else { addr.parse(text) }
}

fn is_number(label: Str) -> Bool {
  if label.strip_prefix("0x") is some(hex) { return hex.bytes.all(c => c.to_digit(16) is not none) }
  not label.is_empty() and label.bytes.all(c => c.is_digit())
}

// The last number fills all the bytes that are left, so "127.1" is 127.0.0.1.
fn read_ipv4(labels: [Str]) -> Addr? {
  if labels.size > 4 { return none }

  var total = 0
  for at, label in labels {
    limit = if at == labels.size - 1 { 256.pow(4 - at) } else { 256 }
    number = try read_number(label)
    if number >= limit { return none }
    total = total * limit + number
  }

  :v4(u32(total))
}

fn read_number(label: Str) -> Int? {
  if label.strip_prefix("0x") is some(hex) { return "0{hex}".parse_digits(16) }
  label.parse_digits(if label.starts_with("0") { 8 } else { 10 })
}
