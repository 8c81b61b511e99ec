import icons { Icon }
import ../notes/all { notes_on }
import ../rules/dissection { Route }
import ../rules/specimen { Specimen }
import ./diagram { Diagram }
import ./sentences { Sentences }

// Draws an address and its notes. Pointing at a note lights up the pieces that it's pinned to.
pub view Annotated(specimen: Specimen, route: Route, before: Str = "", after: Str = "") {
  var pointed_at: Int? = none
  live notes = notes_on(specimen)

  <Diagram
    specimen={specimen}
    route={route}
    notes={@notes}
    lit_note={@pointed_at}
    before={before}
    after={after}
  />
  if not @notes.is_empty() {
    <ol aria-label="Notes" on.pointerleave={@pointed_at = none}>
      for at, note in @notes key at {
        <li class="note" class.alarming={note.is_warning} on.pointerenter={@pointed_at = at}>
          <span class="pin" class.alarming={note.is_warning} data-text="{at + 1}"></span>
          <h3>
            {note.title}
            if note.is_warning {
              <span role="img" aria-label="Warning"><Icon name={icons.triangle_alert}/></span>
            }
          </h3>
          <p><Sentences prose={note.body}/></p>
        </li>
      }
    </ol>
  }
}
