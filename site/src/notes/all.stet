import ../rules/specimen { Specimen }
import ./at_sign
import ./hosts
import ./note { Note }
import ./oddities
import ./parameters
import ./paths

// Warnings come first, and otherwise the notes follow the order of their pieces.
pub fn notes_on(specimen: Specimen) -> List<Note> {
  candidates: List<Note?> = [
    at_sign.user_note(specimen),
    at_sign.late_at_sign_note(specimen),
    paths.dot_segment_note(specimen),
    parameters.html_note(specimen),
    oddities.line_break_note(specimen),
    oddities.invisible_note(specimen),
    oddities.slashes_note(specimen),
    oddities.defanged_note(specimen),
  ]

  notes = hosts.host_notes(specimen)
    + candidates.filter_map(note => note)
    + parameters.repeat_notes(specimen)
  notes.sorted_by(note => (not note.is_warning, note.places))
}
