fn first_link(text: Str) -> Text? {
  start = try link_start(text, 0)
  text[start..link_end(text, start)]
}

test "a link begins after white space, an opening bracket or an opening quote" {
  opening = each(" ", "\t", "\n", "\r", "\u{85}", "\u{a0}", "\u{3000}", "<", "(", "[", "\"", "“")
  link = each("http://a.example", "https://a.example", "hTTpS://a.example")
  expect first_link("see{opening}{link}") == link
}

test "no link begins after anything else, or without its scheme and slashes" {
  opening = each("x", "=", ":", "]", "'", ">", ")", "”", "‘", "\u{1}", "\u{200b}")
  expect first_link("see {opening}https://a.example") is none
  expect first_link("see {each("", "http", "https:/a", "ftp://a", "hxxps://a", "www.a.example")}")
    is none
}

test "a link ends before white space, an angle bracket or a closing quote" {
  stop = each(" ", "\t", "\n", "\r\n", "\u{a0}", "\u{2028}", "<", ">", "\"", "”")
  expect first_link("see https://a.example/é(1)'“]{stop}x") == "https://a.example/é(1)'“]"
}

test "a link that begins after a square bracket ends before the closing one at the latest" {
  expect first_link("see [https://a.example/x{each("]", ".]y", " y]", "")}")
    == "https://a.example/x"
  expect first_link("[see https://a.example/?ids[]=1") == "https://a.example/?ids[]=1"
}

test "only the punctuation at a link's very end is left out" {
  expect first_link("see https://a.example/.,;:!?)x.,;:!?){each("", " y", ">")}")
    == "https://a.example/.,;:!?)x"
  expect first_link("see https://...") == "https://"
}
