import ./exposure { Exposure, address_in, can_peel, hides_address }
import ./onion { Onion }
import ./pieces { Piece }

test "either alphabet is read, with or without padding or Bing's prefix" {
  link = each("http://", "HTTPS://", "hTtp://") + "b.example/???>>>é" + each("", "a", "ab")
  options = codec.Base64Options { url: each(false, true), padded: each(false, true) }
  expect peel(each("", "a1") + codec.base64_with(link, options)) == link.bytes
}

test "a token that hides no web link is left alone" {
  text =
    each("", "ann@b.example", "ftp://b.example", "https:/b.example", " https://b.example", "a1")
  expect peel(codec.base64(text)) is none and peel(codec.base64(codec.base64(text))) is none
  expect peel(codec.base64(`{"u":"https://b.example"}`)) is none
  expect peel(codec.base64(concat(["https://b.example/", [0xff]]))) is none
}

test "all of a token has to be Base64" {
  token = codec.base64("https://b.example/")
  expect peel(token) is not none
  expect peel(token + each(".", "\n", " ", "=", "A", "%41%41")) is none
  expect peel(each("A1", "a2", "a1a1", " ") + token) is none
}

type Wrapping = percent | standard | url_safe | bing
type Wrappings = List<Wrapping> where 1 <= it.size <= 12

test "each click undoes just the last wrapping that's left" (wrappings: Wrappings) {
  var texts: List<Text> = ["https://b.example/???>>>?q=%41"], kinds = List<Text>()
  for wrapping in wrappings {
    inner = texts[texts.size - 1]
    outer = match wrapping {
      :percent => inner.percent_encode()
      :standard => codec.base64(inner)
      :url_safe => codec.base64_url(inner)
      :bing => "a1" + codec.base64_url(inner)
    }

    if outer == inner { continue }
    texts.push(outer)
    kinds.push(if wrapping == :percent { "percent" } else { "base64" })
  }

  piece = Piece { part: :query, name: "u=", value: texts[kinds.size] }
  for count in 0..kinds.size { expect can_peel(Onion(piece, count)) }
  onion = Onion(piece, kinds.size)
  expect onion.layers.map(layer => layer.value.utf8_lossy()) == texts.reversed()
  expect onion.encodings().map(it => "{it.name}") == kinds.reversed()
  expect address_in(onion)?.address.host == "b.example" and not can_peel(onion)
}

test "Base64 is spotted however many layers are under it" {
  var link = "https://b.example"
  for _ in 0..10 { link = link.percent_encode() }
  for _ in 0..10 { link = codec.base64(link) }
  expect hides_address(Onion(Piece { part: :query, value: link }, 0))
}

test "a link is found under any number of layers, however its first letter is written" {
  var text: Text = each("h", "H", "%68", "%2548") + "ttp://b.example"
  bing_depth = each(0..9)
  for depth in 0..8 {
    token = (if depth == bing_depth { "a1" } else { "" }) + codec.base64(text)
    expect peel(token) == text.bytes
    text = token
  }
}

test "an encoded name comes off before its value's Base64, and not with it" {
  onion = Onion(Piece { part: :query, name: "%75=", value: "aHR0cHM6Ly9iLmV4YW1wbGUv" }, 2)
  expect onion.layers.map(layer => (layer.name + layer.value).utf8_lossy())
    == ["%75=aHR0cHM6Ly9iLmV4YW1wbGUv", "u=aHR0cHM6Ly9iLmV4YW1wbGUv", "u=https://b.example/"]
}

test "a user name that shows under Base64 never becomes a host" {
  piece = Piece { part: :query, value: codec.base64("https://bank.example%2F@evil.example") }
  expect address_in(Onion(piece, 1))?.address.host == "evil.example"
  expect not can_peel(Onion(piece, 1))

  cut_off = Piece { part: :query, value: codec.base64("https://bank.example"), overrun: :serious }
  expect Exposure.of(Onion(cut_off, 1)) == :doubted(:two_readings(:later_at_sign))
}
