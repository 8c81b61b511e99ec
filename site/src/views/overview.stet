import extra/tree_view
import ../bench
import ../words/findings { Finding, loose_ends }
import ../words/prose { shorten, unmarked }
import ../words/verdict { Headline }
import ./dotted { Dotted }
import ./sentences { Sentences }
import ./warnings { Warnings }

const max_label_chars = 60

pub view Overview(findings: [Finding]) {
  <div class="overview">
    <h2 class="eyebrow">"Addresses inside it"</h2>
    // The key opens every branch again when an address is uncovered.
    if findings.size > 1 { <FindingTree key={findings.size} findings={findings}/> }
    <p><Sentences prose={loose_ends(bench.current, findings)}/></p>
  </div>
}

// Each row leads to its plate.
view FindingTree(findings: [Finding]) {
  fn show(id: Str) {
    finding = findings.first_where(it => row_id(it) == id) else return
    bench.go_to_plate(finding.route)
  }

  <tree_view.Tree
    label="Addresses uncovered"
    items={[row_for(findings[0], findings)]}
    selects_branches={true}
    on.select={show(value)}
  >
    view text(row) {
      if findings.first_where(it => row_id(it) == row.id) is some(finding) {
        <Entry row={row} finding={finding}/>
      }
    }
  </tree_view.Tree>
}

view Entry(row: tree_view.Row, finding: Finding) {
  live has_host = Headline.of(finding.specimen) is :host(_)

  <span class="entry">
    <span class="found">
      <b>
        if @has_host { <Dotted host={row.label}/> } else { {row.label} }
      </b>
      " "
      <small>{row.detail}</small>
    </span>
    // The pasted address has its warnings under the big host.
    if not finding.route.is_empty() { <Warnings specimen={finding.specimen}/> }
  </span>
}

fn row_id(finding: Finding) -> Text { "row-{bench.id_of(finding.route)}" }

fn row_for(finding: Finding, findings: [Finding]) -> tree_view.Item {
  depth = finding.route.size
  inside = findings.filter(it => it.route.size == depth + 1 and it.route[..depth] == finding.route)
  tree_view.Item {
    id: row_id(finding),
    label: shorten(Headline.of(finding.specimen).label(), max_chars: max_label_chars),
    detail: unmarked(finding.source),
    children: inside.map(it => row_for(it, findings)),
    starts_open: true,
  }
}
