import ../rules/specimen { Specimen }
import ./at_sign
import ./hosts
import ./note { Note }
import ./parameters
import ./paths

// Warnings come first, and otherwise the notes follow the order of their pieces.
pub fn notes_on(specimen: Specimen) -> List<Note> {
  candidates: List<Note?> = [
    at_sign.user_note(specimen),
    at_sign.late_at_sign_note(specimen),
    paths.dot_segment_note(specimen),
    parameters.html_note(specimen),
  ]

  notes = candidates.filter_map(note => note)
    + hosts.host_notes(specimen)
    + parameters.repeat_notes(specimen)
  notes.sorted_by(note => (not note.is_warning, note.places))
}
