fn onion(value: Str, peeled: Size) -> Onion { Onion(Piece { part: :query, value }, peeled) }

fn host_inside(value: Str, peeled: Size) -> Text? { onion(value, peeled).address()?.address.host }

test "each layer is decoded once" {
  expect onion("a%252541+%zz%", 3).layers.map(layer => layer.value.utf8_lossy())
    == ["a%252541+%zz%", "a%2541+%zz%", "a%41+%zz%", "aA+%zz%"]
  expect onion("a%252541+%zz%", 2).can_peel() and not onion("a%252541+%zz%", 3).can_peel()
  expect onion("%FF", 1).exposed().value == [0xff]
}

test "a peel undoes one round of encoding" (text: Text) {
  once = text.percent_encode()
  expect onion(once.percent_encode(), 1).exposed().value == once.bytes
}

test "a name is peeled with its value" {
  piece = Piece { part: :query, name: "ids%5B%5D=", value: "7" }
  expect Onion(piece, 0).can_peel()
  expect Onion(piece, 1).exposed().name == "ids[]=".bytes
}

test "an address shows only when its last layer is off" {
  value = each("https%253A%252F%252Fa.example", "https://a.example%252Fb")
  expect onion(value, 0).hides_address()
  expect host_inside(value, 1) is none and onion(value, 1).can_peel()
  expect host_inside(value, 2) == "a.example"
}

test "an address that isn't encoded can be opened too" {
  expect onion("https://a.example", 0).can_peel()
  expect host_inside(each("https://a.example", "//a.example", "a.example/b"), 1) == "a.example"
  expect host_inside(each("/login?next=1", "javascript:alert(1)"), 1) == ""
}

test "ordinary values aren't taken for addresses" {
  value = each("", "report.pdf", "ann@a.example", "ratio:3", "12:30", "1/2", "/home", "file:a.txt")
  expect not onion(value, 0).can_peel()
}

test "peeling stops at an address, before its user name could become its host" {
  value = "https://bank.example%252F@a.example"
  expect host_inside(value, 1) == "a.example" and not onion(value, 1).can_peel()
}
