// Writes up what's been uncovered as plain text, for a ticket or a reply.
import ../notes/all { notes_on }
import ../rules/dissection { Dissection }
import ../rules/paste { Paste }
import ./findings { Finding, findings_in, loose_ends }
import ./prose { plain, quote }
import ./verdict { Verdict, if_followed }

// The link itself is left out, since the report's reader might click it.
pub fn report_on(dissection: Dissection) -> Text {
  findings = findings_in(dissection)
  paragraphs = findings.map(finding => paragraph_on(finding, dissection.pasted))
    + ["Nested addresses: {loose_ends(dissection, findings)}"]
  plain(paragraphs.join("\n\n"))
}

fn paragraph_on(finding: Finding, paste: Paste) -> Text {
  var lines: List<Text> = [opening_line(finding, paste)]
  if finding.kinds is some(kinds) { lines.push("- Peeled off: {kinds}.") }
  if finding.caveat is some(caveat) { lines.push("- Note: {caveat}") }
  for note in notes_on(finding.specimen) {
    kind = if note.is_warning { "Warning" } else { "Note" }
    lines.push("- {kind}: {note.title}. {note.body}")
  }

  lines.map(line => "  ".repeat(finding.route.size) + line).join("\n")
}

fn opening_line(finding: Finding, paste: Paste) -> Text {
  if not finding.route.is_empty() {
    return "There’s an address {finding.source}. {if_followed(finding.specimen)}"
  }

  verdict = Verdict.of_paste(paste)
  match verdict.headline {
    :host(host) => "A click would first contact {quote(host)}. {verdict.detail}"
    :prose(prose) => "{prose}. {verdict.detail}"
  }
}
