// A dissection is a pasted address, and how far each of its pieces has been peeled.
import ./onion { Onion }
import ./pieces { Piece }
import ./specimen { Specimen }

// The route [3, 5] leads to piece 5 of the address that's inside piece 3 of the pasted one.
pub type Route = List<Int>

// A piece that has at least one layer off, and the address that this has revealed, if any.
pub data Peeling { key route: Route, piece: Piece, onion: Onion, specimen: Specimen? }

pub type Dissection { pub readonly pasted: Specimen, counts: Map<Route, Size> = Map() }

pub fn Dissection.new(text: Str) -> Dissection {
  claim result.pasted.text == text
  claim every route: Route { result.peeled(route) == 0 }

  Dissection { pasted: Specimen(text) }
}

// Returns how many layers are off the piece.
pub fn Dissection.peeled(self, route: Route) -> Size { @counts.get(route) else 0 }

// Returns false if there's nothing to peel.
pub fn Dissection.peel(edit self, route: Route) -> Bool {
  claim @peeled(route) == (old self).peeled(route) + (if result { 1 } else { 0 })
  claim every other: Route { other == route or @peeled(other) == (old self).peeled(other) }
  claim @pasted == old @pasted

  piece = @piece_at(route) else return false
  if not is_peelable(piece) or not Onion(piece, @peeled(route)).can_peel() { return false }
  @counts[route] = @peeled(route) + 1
  true
}

// Puts one layer back, which covers up all that was found under it.
pub fn Dissection.put_back(edit self, route: Route) {
  left = @peeled(route) - 1
  @close(route)
  if left > 0 { @counts[route] = left }
}

// Puts every layer back.
pub fn Dissection.close(edit self, route: Route) {
  @counts.retain((other, _) => other.size < route.size or other[..route.size] != route)
}

// They're in the order of their pieces, and each is followed by those inside it.
pub fn Dissection.peelings(self) -> List<Peeling> {
  @counts.keys().sorted().map(route => {
    piece = @piece_at(route) else panic("a peeled piece has been covered up")
    onion = Onion(piece, @peeled(route))
    Peeling { route, piece, specimen: onion.address(), onion }
  })
}

fn Dissection.piece_at(self, route: Route) -> Piece? {
  var piece: Piece = try @pasted.pieces.get(try route.first())
  for depth in 1..route.size {
    specimen = try Onion(piece, @peeled(copy route[..depth])).address()
    piece = try specimen.pieces.get(route[depth])
  }

  piece
}

// A user name is never opened, since an address encoded in it would be shown with a host.
pub fn is_peelable(piece: Piece) -> Bool { piece.part is :path | :query | :fragment }
