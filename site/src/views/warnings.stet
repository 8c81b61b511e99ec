import icons { Icon }
import ../notes/all { notes_on }
import ../rules/specimen { Specimen }

// Draws the titles of an address's warnings, for the summary.
pub view Warnings(specimen: Specimen) {
  for note in notes_on(specimen).filter(it => it.is_warning) key note.title {
    " "
    <span class="caution"><Icon name={icons.triangle_alert}/>{note.title}</span>
  }
}
