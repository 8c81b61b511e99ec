import ./exposure { can_peel }
import ./samples { clicked, hosts_inside }

test "each layer is decoded once" {
  expect clicked("a%252541+%zz%", 3).layers.map(layer => layer.value.utf8_lossy())
    == ["a%252541+%zz%", "a%2541+%zz%", "a%41+%zz%", "aA+%zz%"]
  expect can_peel(clicked("a%252541+%zz%", 2)) and not can_peel(clicked("a%252541+%zz%", 3))
  expect clicked("%FF", 1).exposed().value == [0xff]
}

test "a peel undoes one round of encoding" (text: Text) {
  once = text.percent_encode()
  expect clicked(once.percent_encode(), 1).exposed().value == once.bytes
}

test "a name is peeled with its value" {
  piece = Piece { part: :query, name: "ids%5B%5D=", value: "7" }
  expect can_peel(Onion(piece, 0))
  expect Onion(piece, 1).exposed().name == "ids[]=".bytes
}

test "an escape is peeled though a line break falls inside it" {
  text = "https://t.example?u=https%3A%2F%2Fevil.example%2\nF%40bank.example"
  expect hosts_inside(text, along: [2]) == ["evil.example"]
  expect hosts_inside("https://t.example?u=https%\r\n3A%2F%2Fa.example", along: [2])
    == ["a.example"]
}
