import ./address { split }
import ./samples { Scrap, text_of }

fn texts(text: Str, part: Part) -> List<Text> {
  pieces_of(split(text)).filter(piece => piece.part == part).map(piece => piece.text())
}

test "each part has its own pieces" {
  pieces = pieces_of(split(" https://ann:p:w@a.example:1/b/c?d=2&e#f"))
  expect pieces.map(piece => "{piece.part.name} {piece.text()}") == [
    "margin  ", "scheme https://", "user ann", "password :p:w@", "host a.example", "port :1",
    "path /b", "path /c", "query ?d=2", "query &e", "fragment #f",
  ]
}

test "repeated and empty parameters stay where they were written" {
  expect texts("/?b=2&a=1&&b=1&b=2&", :query) == ["?b=2", "&a=1", "&", "&b=1", "&b=2", "&"]
}

test "a parameter's name ends at its first equals sign" {
  pieces = parameters(:query, "?a=b=c&flag&=d&https://a.example/?e=f")
  expect pieces.map(piece => "{piece.name}|{piece.value}")
    == ["a=|b=c", "|flag", "=|d", "|https://a.example/?e=f"]
}

test "padding makes no name of a link in Base64, though it does of any other token" {
  token = "aHR0cHM6Ly9iLmV4YW1wbGUv" + each("YWI=", "YQ==", "YQ=\n=", "YQ=%3D", "fn5%2BYQ==")
  pieces = parameters(each(Part.query, Part.fragment), "?{token}&u={token}&YQ==&{token}x")
  expect pieces[..3].map(piece => piece.name) == ["", "u=", "YQ="]
  expect not pieces[3].name.is_empty()
}

test "a path is cut only where it has segments" {
  expect texts(`https://a.example/b\c//`, :path) == ["/b", `\c`, "/", "/"]
  expect texts(`app://a.example/b\c`, :path) == [`/b\c`]
  expect texts("data:text/html,a/b", :path) == ["text/html,a/b"]
}

test "an address at the end of a path is one piece" {
  expect texts("https://a.example/2020/https://b.example/c", :path)
    == ["/2020", "/https://b.example/c"]
}

test "a fragment may have parameters" {
  expect texts("/#a=1&b=2", :fragment) == ["#a=1", "&b=2"]
  expect texts("/#/login?a=1&b=2", :fragment) == ["#/login", "?a=1", "&b=2"]
  expect texts("/#q&a", :fragment) == ["#q&a"]
  expect texts("/#https://a.example/?b=1&c=2", :fragment) == ["#https://a.example/?b=1&c=2"]
}

test "no piece is empty, and together they are the text" (scraps: List<Scrap>) {
  pieces = pieces_of(split(text_of(scraps))).map(piece => piece.text())
  expect pieces.join("") == text_of(scraps) and not pieces.has("")
}
