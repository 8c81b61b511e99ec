// Sums up the addresses that have been uncovered so far.
import ../rules/dissection { Dissection, Peeling, Route }
import ../rules/exposure { Doubt, can_peel, hides_address }
import ../rules/onion { Onion }
import ../rules/pieces { is_peelable }
import ../rules/specimen { Specimen }
import ./labels { caveat_on, kinds_off, name_of, source_of }
import ./prose { series }

// `source` is prose that says where the address was found, and `kinds` names the layers over it.
pub data Finding {
  route: Route,
  source: Text,
  specimen: Specimen,
  kinds: Text? = none,
  caveat: Text? = none,
}

// The pasted address comes first, and each is followed by those inside it.
pub fn findings_in(dissection: Dissection) -> List<Finding> {
  claim result.size >= 1 and result[0].specimen == dissection.pasted.specimen
  claim every finding in result[1..] {
    any it in dissection.peelings() {
      it.route == finding.route and it.specimen() == finding.specimen
    }
  }

  // No address that's been uncovered is left out.
  claim every it in dissection.peelings() {
    it.specimen() is none or any finding in result {
      it.route == finding.route and it.specimen() == finding.specimen
    }
  }

  pasted = Finding { route: [], source: "as pasted", specimen: dissection.pasted.specimen }
  [pasted] + dissection.peelings().filter_map(peeling => {
    Finding {
      route: peeling.route,
      source: "in {source_of(peeling)}",
      specimen: try peeling.specimen(),
      kinds: kinds_off(peeling.onion),
      caveat: caveat_on(peeling.onion),
    }
  })
}

// Says which pieces are known to hold an address that isn't among the findings.
pub fn loose_ends(dissection: Dissection, findings: [Finding]) -> Text {
  if dissection.pasted.treatment is :several_links | :unclear_end { return "None were looked for." }

  var sentences = List<Text>()
  peelings = dissection.peelings()
  removed = doubted_sources(peelings, doubt => doubt == :removed_host)
  if not removed.is_empty() {
    how_many = removed.size.with_noun("address loses its host", "addresses lose their hosts")
    sentences.push("{how_many} to dot segments, in {series(removed)}.")
  }

  ambiguous = doubted_sources(peelings, doubt => doubt is :two_readings(_))
  if not ambiguous.is_empty() {
    how_many = ambiguous.size.with_noun("address", "addresses")
    sentences.push(
      "{how_many} can be read in two ways and can’t be trusted, in {series(ambiguous)}."
    )
  }

  damaged = doubted_sources(peelings, doubt => doubt == :damaged_wrapper)
  if not damaged.is_empty() {
    how_many = damaged.size.with_noun("wrapper is", "wrappers are")
    sentences.push("{how_many} cut short or damaged, in {series(damaged)}.")
  }

  doubted = Set.of(peelings.filter(it => it.exposure is :doubted(_)).map(it => it.route))
  wrapped = findings.flat_map(finding => wrapped_sources(dissection, finding, doubted))
  if not wrapped.is_empty() {
    how_many = wrapped.size.with_noun("address is", "addresses are")
    sentences.push("{how_many} still wrapped up, in {series(wrapped)}.")
  }

  if not sentences.is_empty() { return sentences.join(" ") }

  how_many = if findings.size == 1 { "None" } else { "No more" }
  "{how_many} were spotted, but any host can still send you elsewhere."
}

fn doubted_sources(peelings: [Peeling], is_wanted: fn(Doubt) -> Bool) -> List<Text> {
  peelings.filter(it => it.exposure is :doubted(doubt) and is_wanted(doubt)).map(source_of)
}

// A piece that's `doubted` has been counted already, even if it has more layers.
fn wrapped_sources(dissection: Dissection, finding: Finding, doubted: Set<Route>) -> List<Text> {
  var sources = List<Text>()
  for at, piece in finding.specimen.pieces {
    route: Route = copy finding.route + [at]
    if not is_peelable(piece) or doubted.has(route) { continue }
    onion = Onion(piece, dissection.clicks(route))
    if can_peel(onion) and hides_address(onion) { sources.push(name_of(piece.part, onion)) }
  }

  sources
}
