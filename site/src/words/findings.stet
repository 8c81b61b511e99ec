// Sums up the addresses that have been uncovered so far.
import ../rules/dissection { Dissection, Route, is_peelable }
import ../rules/onion { Onion }
import ../rules/specimen { Specimen }
import ./labels { name_of, source_of }
import ./prose { series }

// `source` is prose that says where the address was found.
pub data Finding { route: Route, source: Text, specimen: Specimen }

// The pasted address comes first, and each is followed by those inside it.
pub fn findings_in(dissection: Dissection) -> List<Finding> {
  pasted = Finding { route: [], source: "as pasted", specimen: dissection.pasted }
  [pasted] + dissection.peelings().filter_map(peeling => {
    Finding {
      route: peeling.route,
      source: "in {source_of(peeling)}",
      specimen: try peeling.specimen,
    }
  })
}

// Says which pieces are known to hold an address, but haven't been peeled down to it.
pub fn still_wrapped(dissection: Dissection, findings: [Finding]) -> Text {
  sources = findings.flat_map(finding => wrapped_sources(dissection, finding))
  if not sources.is_empty() {
    return "{sources.size.with_noun("address is", "addresses are")} still wrapped up, in {series(sources)}."
  }

  how_many = if findings.size == 1 { "None" } else { "No more" }
  "{how_many} were spotted, but any host can still send you elsewhere."
}

fn wrapped_sources(dissection: Dissection, finding: Finding) -> List<Text> {
  var sources = List<Text>()
  for at, piece in finding.specimen.pieces {
    if not is_peelable(piece) { continue }
    onion = Onion(piece, dissection.peeled(copy finding.route + [at]))
    if onion.can_peel() and onion.hides_address() { sources.push(name_of(piece.part, onion)) }
  }

  sources
}
