import ./samples { Scrap, text_of }

// Its pieces 2 and 3 are the parameters, and piece 2 of the inner address is another.
const link = "https://a.example?to=https%3A%2F%2Fb.example%3Fq%3D%252541&to=%252542"

fn exposed(dissection: Dissection) -> List<Text> {
  dissection.peelings().map(peeling => peeling.onion.exposed().value.utf8_lossy())
}

test "peelings are listed in the order written, whatever the order of the clicks" {
  var dissection = Dissection(link)
  expect dissection.peel([3]) and dissection.peel([2]) and dissection.peel([2, 2])
  expect exposed(dissection) == ["https://b.example?q=%2541", "%41", "%2542"]
}

test "a piece that's plain, hidden or missing isn't peeled" {
  var dissection = Dissection(link)
  expect not dissection.peel([1]) and not dissection.peel([2, 2])
  expect not dissection.peel([]) and not dissection.peel([4])
  expect dissection.peel([2]) and not dissection.peel([2])
}

test "an address that's encoded in a user name isn't opened" {
  var dissection = Dissection("https://https%3A%2F%2Fbank.example@a.example")
  expect not dissection.peel([1])
}

test "putting a layer back covers what was under it, and nothing else" {
  var dissection = Dissection(link)
  expect dissection.peel([3]) and dissection.peel([3])
  expect dissection.peel([2]) and dissection.peel([2, 2])
  dissection.put_back([2])
  expect exposed(dissection) == ["%42"]
  dissection.put_back([3])
  expect exposed(dissection) == ["%2542"]
}

type Place = Int where 0 <= it <= 5
type Step = peel(Place) | peel_inside(Place, Place) | put_back(Place) | close(Place)

test "an inner address always joins back into its layer" (scraps: List<Scrap>, steps: List<Step>) {
  var dissection = Dissection(link + text_of(scraps))
  for step in steps {
    match step {
      :peel(place) => _ = dissection.peel([place])
      :peel_inside(outer, inner) => _ = dissection.peel([outer, inner])
      :put_back(place) => dissection.put_back([place])
      :close(place) => dissection.close([place])
    }

    for peeling in dissection.peelings() {
      specimen = peeling.specimen() else continue
      expect specimen.pieces.map(piece => piece.text()).join("")
        == peeling.onion.exposed().value.utf8_lossy()
    }
  }
}
