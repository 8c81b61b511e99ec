// A dissection is a pasted address, and how far each of its pieces has been peeled.
import ./exposure { Exposure, address_in, can_peel }
import ./onion { Onion, is_peeled_from }
import ./paste { Paste }
import ./pieces { Piece, is_peelable }
import ./specimen { Specimen }

// The route [3, 5] leads to piece 5 of the address that's inside piece 3 of the pasted one.
pub type Route = List<Int>

// A piece that's open, and what its last layer is taken for.
pub data Peeling { key route: Route, piece: Piece, onion: Onion, exposure: Exposure }

pub fn Peeling.specimen(self) -> read Specimen? { @exposure.specimen() }

pub type Dissection { pub readonly pasted: Paste, counts: Map<Route, Size> = Map() }
  // Only a piece that's in view is open.
  claim every route, count in @counts {
    count > 0 and found_at(@pasted.specimen, @counts, route) is not none
  }

// Returns the piece that a route leads to, when each piece on the way has had its count of clicks.
spec fn found_at(pasted: Specimen, counts: Map<Route, Size>, route: Route) -> Piece? {
  decreases route.size

  place = try route.last()
  outer = route[..route.size - 1]
  if outer.is_empty() { return pasted.pieces.get(place) }
  piece_inside(try found_at(pasted, counts, outer), counts.get(outer) else 0, place)
}

pub fn Dissection.new(text: Str) -> Dissection {
  claim result.pasted.text == text and result.pasted == Paste(text)
  claim every route: Route { result.clicks(route) == 0 }

  Dissection { pasted: Paste(text) }
}

// Returns how many clicks have worked on the piece, and haven't been undone.
pub fn Dissection.clicks(self, route: Route) -> Size { @counts.get(route) else 0 }

// Returns false if there's nothing to peel.
pub fn Dissection.peel(edit self, route: Route) -> Bool {
  claim @clicks(route) == (old self).clicks(route) + (if result { 1 } else { 0 })
  claim every other: Route { other == route or @clicks(other) == (old self).clicks(other) }
  claim @pasted == old @pasted
  claim result
    == (found_at(@pasted.specimen, old @counts, route) is some(found)
      and found.part is :path | :query | :fragment
      and not found.is_sealed
      and can_peel(Onion(found, (old self).clicks(route))))

  piece = @piece_at(route) else return false
  if not is_peelable(piece) or not can_peel(Onion(piece, @clicks(route))) { return false }
  @counts[route] = @clicks(route) + 1
  prove every other, _ in @counts { found_at(@pasted.specimen, @counts, other) is not none } by {
    if route.size < other.size {
      outer_pieces_are_found(@pasted.specimen, old @counts, other, route.size + 1)
    }

    prove other.size <= route.size or other[..route.size] != route
    only_outer_counts_matter(@pasted.specimen, old @counts, @counts, other)
  }

  true
}

// Puts one layer back, which covers up all that was found under it.
pub fn Dissection.put_back(edit self, route: Route) {
  claim @clicks(route) == max(0, (old self).clicks(route) - 1)
  claim every other: Route {
    other == route
      or @clicks(other) == if route.is_prefix_of(other) { 0 } else { (old self).clicks(other) }
  }

  claim @pasted == old @pasted

  left = @clicks(route) - 1
  @close(route)
  if left > 0 { @counts[route] = left }
  prove every other, _ in @counts { found_at(@pasted.specimen, @counts, other) is not none } by {
    only_outer_counts_matter(@pasted.specimen, old @counts, @counts, other)
  }
}

// Puts every layer back.
pub fn Dissection.close(edit self, route: Route) {
  claim every other: Route {
    @clicks(other) == if route.is_prefix_of(other) { 0 } else { (old self).clicks(other) }
  }

  claim @pasted == old @pasted

  @counts.retain((other, _) => other.size < route.size or other[..route.size] != route)
  prove every other, _ in @counts { found_at(@pasted.specimen, @counts, other) is not none } by {
    only_outer_counts_matter(@pasted.specimen, old @counts, @counts, other)
  }
}

// They're in the order of their pieces, and each is followed by those inside it.
pub fn Dissection.peelings(self) -> List<Peeling> {
  // Each peeled piece is listed once, and no other.
  claim is_permutation(result.map(it => it.route), @counts.keys())
  claim every at in 1..result.size { not (result[at].route < result[at - 1].route) }

  // It's peeled as often as its count says, and its address is read from its last layer.
  claim every it in result { found_at(@pasted.specimen, @counts, it.route) == it.piece }
  claim every it in result { is_peeled_from(it.onion, it.piece, @clicks(it.route)) }
  claim every it in result { it.specimen() == address_in(it.onion) }

  in_order(@counts.keys()).map(route => {
    piece = @piece_at(route) else panic("a peeled piece has been covered up")
    onion = Onion(piece, @clicks(route))
    Peeling { route, piece, exposure: Exposure.foreseen(onion), onion }
  })
}

fn in_order(routes: [Route]) -> List<Route> {
  claim is_permutation(result, routes)
  claim every at in 1..result.size { not (result[at] < result[at - 1]) }

  routes.sorted()
}

fn Dissection.piece_at(self, route: Route) -> Piece? {
  claim result == found_at(@pasted.specimen, @counts, route)

  var piece: Piece? = copy @pasted.specimen.pieces.get(try route.first())
  for depth in 1..route.size {
    // The route has been followed this far.
    invariant piece == found_at(@pasted.specimen, @counts, route[..depth])

    if piece is some(outer) {
      piece = piece_inside(outer, @clicks(copy route[..depth]), route[depth])
    }
  }

  piece
}

// Returns a piece of the address that shows after so many clicks on `outer`.
fn piece_inside(outer: Piece, clicks: Size, place: Int) -> Piece? {
  claim if address_in(Onion(outer, clicks)) is some(inner) {
    result == inner.pieces.get(place)
  } else {
    result is none
  }

  specimen = try address_in(Onion(outer, clicks))
  specimen.pieces.get(place)
}

// What a route leads to depends only on the counts of the pieces on the way.
proof fn only_outer_counts_matter(
  pasted: Specimen,
  before: Map<Route, Size>,
  after: Map<Route, Size>,
  route: Route,
) {
  require every depth in 1..route.size { before.get(route[..depth]) == after.get(route[..depth]) }
  decreases route.size
  claim found_at(pasted, before, route) == found_at(pasted, after, route)

  if route.size > 1 {
    only_outer_counts_matter(pasted, before, after, route[..route.size - 1])
  }
}

proof fn outer_pieces_are_found(
  pasted: Specimen,
  counts: Map<Route, Size>,
  route: Route,
  depth: Int,
) {
  require found_at(pasted, counts, route) is not none and 1 <= depth <= route.size
  decreases route.size
  claim found_at(pasted, counts, route[..depth]) is not none

  if depth < route.size {
    outer_pieces_are_found(pasted, counts, route[..route.size - 1], depth)
  }
}
