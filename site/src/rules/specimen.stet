// A specimen is an address that's laid out for the page to draw.
import ./address { Address, joined, split }
import ./destination { Destination }
import ./dots { Removals, removed_from, with_removals }
import ./overrun { Risk, are_risks_marked, with_overruns }
import ./percent { has_escape }
import ./pieces { Piece, are_colors_of, marks_change_no_color, pieces_of, rejoined, written }
import ./proofpoint { are_seals_of, is_proofpoint, with_wrappers }
import ./scheme { without_breaks }

const punctuation_in_no_name = ascii_set("!\"#$%&'()*+,/:;<=>?@[\\]^`\{|}~")

pub type Specimen {
  pub readonly text: Text,
  pub readonly address: Address,
  pub readonly pieces: List<Piece>,
  pub readonly destination: Destination,
}
  // The colored pieces join back into exactly the text.
  claim rejoined(@pieces) == @text and joined(@address) == @text
  claim are_colors_of(@pieces, @address, @destination != :nowhere(:not_an_address))
  // No piece is colored as the host but the host, which holds no at sign.
  claim every piece in @pieces {
    if piece.part == :host { written(piece) == @address.host }
  }
  claim not @address.host.has('@')
  // Text that isn't an address has no host section.
  claim if @destination == :nowhere(:not_an_address) {
    every piece in @pieces { piece.part is not (:user | :password | :host | :port) }
  }
  // No two parameters of the query share a piece.
  claim every piece in @pieces {
    if piece.part == :query {
      every at, c in written(piece) { at == 0 or c != '&' }
    }
  }
  claim are_risks_marked(@pieces)
  // No piece is read as Proofpoint's unless the address has one of its hosts.
  claim every piece in @pieces { piece.wrapper is none or is_proofpoint(@destination) }
  claim are_seals_of(@pieces, @address)
  // This makes the claims of `split` and `Destination.of` true of every address that's drawn.
  claim @address == split(@text)
  claim @destination == Destination.of(@address)

// A nested address is given the `overrun` of the piece that it was in, and what's `removed` from
// it.
pub fn Specimen.new(text: Str, overrun: Risk = :absent, removed: Removals = []) -> Specimen {
  claim result.text == text and result.address == split(text)
  claim result.destination == Destination.of(result.address)

  address = split(text)
  destination = Destination.of(address)
  cut = pieces_of(address, is_address: destination != :nowhere(:not_an_address))
  spec before = cut
  removals = removed_from(text, address, removed)
  pieces = with_overruns(with_wrappers(with_removals(cut, removals), address, removals), overrun)
  proof marks_change_no_color(pieces, before)
  Specimen { text, pieces, destination, address }
}

// What's pasted is taken for an address, but a peeled layer has to pass this stricter test before
// it's laid out as one. A layer whose host is still half decoded waits for another click.
pub fn Specimen.is_clearly_address(self) -> Bool {
  is_half_decoded = @destination is :nowhere(_)
    and @address.user.is_empty()
    and has_escape(@address.host + @address.port)
  @resembles_address() and not is_half_decoded and not @has_punctuation_in_bare_host()
}

// This looser test asks only for the shape of an address, which is enough to put another address in
// doubt. Without it "report.pdf" would be a host, and "ratio:3" a link to an app.
pub fn Specimen.resembles_address(self) -> Bool {
  match @address.kind() {
    :missing => @resembles_address_without_scheme()
    :other => not @address.slashes.is_empty()
    :file => not @address.slashes.is_empty() or @address.path.starts_with("/")
    :content => @address.path.has(',')
    else => true
  }
}

fn Specimen.resembles_address_without_scheme(self) -> Bool {
  match @destination {
    :same_site => @address.path.starts_with("/") and @address.query.has('=')
    :web(_, _) if not @address.slashes.is_empty() => true
    :web(:named(name), _) => name.ascii.starts_with("www.") or @address.path.starts_with("/")
    else => false
  }
}

// A browser would take "1.2;next=https://a.example" for a path on the host "1.2;next=https". Such a
// layer is only text, however much it resembles an address.
pub fn Specimen.has_punctuation_in_bare_host(self) -> Bool {
  if not @address.is_bare() { return false }

  as_read = if @destination is :web(:named(name), _) { name.ascii[..] } else { "" }
  (@address.host + as_read).bytes.any(c => punctuation_in_no_name.has(c))
    or without_breaks(@address.port + @address.path).starts_with("://")
}
