import random
import test_tabs { css, open_tab }
import ../helpers { field, open_with, piece }

with test_tabs

test "each click on a parameter takes off one layer, until none is left" {
  tab = open_with("https://a.example?q=%252541")
  expect tab.attribute(css(".hint"), "data-text") == "Peel a layer"
  tab.click(piece("?q=%252541"))
  expect tab.texts(css(".layers dd")) == ["%252541", "%2541"]
  expect tab.attribute(css(".hint"), "data-text") == "Peel another"
  tab.click(piece("?q=%252541"))
  tab.click("Peel another layer")
  expect not tab.is_visible("Peel another layer") and tab.is_focused(css(".peeled"))
  tab.click(piece("?q=%252541"))
  expect tab.is_visible("That one is already open.")
  expect tab.texts(css(".layers dd")) == ["%252541", "%2541", "%41", "A"]
  expect tab.texts(css(".layers dt"))
    == ["As written", "1 layer off", "2 layers off", "3 layers off"]
  expect tab.texts(css(".pasted .piece")).join("") == "https://a.example?q=%252541"
}

test "nested addresses are peeled open, and the first host stays the same" {
  tab = open_tab("/")
  tab.click(css(".pasted .inviting"))
  tab.click(css(".peeled .inviting"))
  expect tab.texts(css(".peeled h2")) == ["Inside the parameter url", "Inside the parameter to"]
  expect tab.texts(css(".piece.part-host"))
    == ["safelinks.mailguard.example", "click.newsletter.example", "account-check.example"]
  expect tab.texts(css(".piece.part-user")) == ["www.paypal.com@"]
  expect tab.texts(css(".followed"))[1]
    == "If you were sent on to this address, it would contact account-check.example."
  expect tab.texts(css(".first-host")) == ["safelinks.mailguard.example"]
}

test "repeated parameters are peeled separately, and keep their order" {
  tab = open_with("https://a.example?id=%42&x=1&id=%41")
  tab.click(piece("&id=%41"))
  expect tab.texts(css(".layers dd")) == ["%41", "A"]
  tab.click(piece("?id=%42"))
  expect tab.texts(css(".layers dd")) == ["%42", "B", "%41", "A"]
}

test "an address in a path or a fragment is peeled too" {
  tab = open_with("https://a.example/https:%2F%2Fb.example/1#javascript%3Aalert(1)")
  tab.click(piece("/https:%2F%2Fb.example"))
  tab.click(piece("#javascript%3Aalert(1)"))
  expect tab.texts(css(".peeled h2")) == ["Inside the path", "Inside the fragment"]
  expect tab.texts(css(".peeled .piece.part-host")) == ["b.example"]
  expect tab.texts(css(".followed"))[1].starts_with("Runs a script. ")
}

test "a plain parameter says that it has nothing to peel" {
  tab = open_with("https://a.example?q=100%")
  tab.click(piece("?q=100%"))
  expect tab.is_visible("Nothing in that parameter is encoded.") and tab.count(css(".peeled")) == 0
}

test "layers can be put back, and closing returns the focus to the piece" {
  tab = open_with("https://a.example?q=%252541")
  tab.double_click(piece("?q=%252541"))
  expect tab.texts(css(".count")) == ["2 layers off"]
  tab.click("Put a layer back")
  expect tab.texts(css(".layers dd")) == ["%252541", "%2541"]
  tab.click("Close the parameter `q`")
  expect tab.count(css(".peeled")) == 0 and tab.is_focused(piece("?q=%252541"))
}

test "changing the address leaves nothing of the old one open" {
  tab = open_with("https://a.example?q=%2541")
  tab.click(piece("?q=%2541"))
  tab.type(field, "https://a.example?q=%2542")
  expect tab.count(css(".peeled")) == 0
}

test "plus signs and bytes that aren't text are remarked on" {
  tab = open_with("https://a.example?q=caf%E9+noir")
  tab.click(piece("?q=caf%E9+noir"))
  expect tab.texts(css(".layers dd"))[1] == "caf\u{fffd}+noir"
  expect tab.texts(css(".remark")).map(remark => remark.first_chars(10))
    == ["Some of th", "Plus signs"]
}

test "an encoded name is listed with its value, and a plain one isn't" {
  tab = open_with("https://r.example/?a%2541=1&b=%2541")
  tab.double_click(piece("?a%2541=1"))
  tab.double_click(piece("&b=%2541"))
  expect tab.texts(css("#plate-3 dd")) == ["a%2541=1", "a%41=1", "aA=1"]
  expect tab.texts(css("#plate-4 dd")) == ["%2541", "%41", "A"]
}

test "a name is shown as it's decoded, but isn't searched for an address" {
  (written, decoded) =
    each(("ids%5B%5D=7", "ids[]=7"), ("https%3A%2F%2Fb.example=", "https://b.example="))
  tab = open_with("https://r.example/?{written}")
  tab.click(piece("?{written}"))
  expect tab.texts(css(".layers dd")) == [written, decoded]
  expect tab.texts(css(".piece.part-host")) == ["r.example"]
}

test "each click on a parameter lists something new, and bytes that aren't text are remarked on" {
  set_time_limit(120s)  // Each run enters and peels forty links.
  unencoded: List<Text> = ["", "a", "100%"]
  scraps: List<Text> = unencoded + ["%41", "%2541", "%4\n1", "%FF"]
  opening = each("?", "#")
  tab = open_tab("/")
  for name in scraps {
    for value in scraps {
      if unencoded.has(name) and unencoded.has(value) { continue }

      tab.type(field, "https://r.example{opening}{name}={value}")
      tab.double_click(css("#piece-2"))
      layers = tab.texts(css(".layers dd"))
      expect layers.size >= 2 and Set.of(layers).size == layers.size
      expect layers.all(layer => layer.has('=') != unencoded.has(name))
      expect tab.has_text(css(".peeled"), "aren’t UTF-8") == (name == "%FF" or value == "%FF")
    }
  }
}

test "Copy takes the layer that's exposed" {
  tab = open_with("https://a.example?q=a%2541%20b")
  tab.click(piece("?q=a%2541%20b"))
  tab.click("Copy")
  expect tab.copied() == "a%41 b" and tab.is_visible("Copied.")
}

type Move = peel | peel_again | put_back | close

// These are pieces 9 to 11, which would come out of order if their places were sorted as text.
const repeated = "https://a.example?a&b&c&d&e&f&g&id=%252543&id=%252541&id=%252542"

const layers_of: List<List<Text>> = [
  ["%252543", "%2543", "%43", "C"],
  ["%252541", "%2541", "%41", "A"],
  ["%252542", "%2542", "%42", "B"],
]

test "the plates agree with a plain count of clicks" {
  set_time_limit(120s)  // The page is read back after each of 120 moves.
  tab = open_with(repeated)
  var counts = [0, 0, 0], dice = random.new(1)
  for _ in 0..120 {
    at = dice.below(3)
    match Move.all[dice.below(Move.all.size)] {
      :peel => {
        tab.click(piece("&id={layers_of[at][0]}"))
        counts[at] = min(3, counts[at] + 1)
      }
      :peel_again => if 0 < counts[at] < 3 {
        tab.click(css("#plate-{9 + at} button", text: "Peel another layer"))
        counts[at] += 1
      }
      :put_back => if counts[at] > 1 {
        tab.click(css("#plate-{9 + at} button", text: "Put a layer back"))
        counts[at] -= 1
      }
      :close => if counts[at] > 0 {
        tab.click(css("#plate-{9 + at} button.icon"))
        counts[at] = 0
      }
    }

    var shown = List<Text>()
    for place, count in counts {
      if count > 0 { shown.extend(layers_of[place][..=count]) }
    }

    expect tab.texts(css(".layers dd")) == shown
    expect tab.texts(css(".piece")).join("") == repeated
  }
}

test "Copy takes only the value, though an encoded name is listed with it" {
  tab = open_with("https://t.example/?ids%5B%5D=a%2541")
  tab.click(piece("?ids%5B%5D=a%2541"))
  expect tab.texts(css(".layers dd")) == ["ids%5B%5D=a%2541", "ids[]=a%41"]
  tab.click("Copy")
  expect tab.copied() == "a%41"
}

test "opening an address that wasn't encoded counts as a layer, and is remarked on" {
  tab = open_with("https://t.example/?u=https://b.example/")
  tab.click(piece("?u=https://b.example/"))
  expect tab.attribute(css(".pasted .hint"), "data-text") == "1 layer off ↓"
  expect tab.texts(css(".followed code")) == ["b.example"]
  expect tab.texts(css(".remark")) == ["This address wasn’t encoded, so peeling changed nothing."]
}
