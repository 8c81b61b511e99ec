table Symbol | text: Str {
  percent    | "%"
  two        | "2"
  three      | "3"
  five       | "5"
  escape     | "%25"
  other      | "x"
}

test "one pass takes off as many escapes as any number of layers" (symbols: List<Symbol>) {
  text = symbols.map(symbol => symbol.text).join("")
  var layer: List<u8> = text.bytes
  for _ in 0..text.size { layer = layer.percent_decode_lenient() }
  expect without_escapes(text) == layer
}
