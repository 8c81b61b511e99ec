import icons { Icon }
import ../notes/all { notes_on }
import ../rules/paste { Paste }
import ../words/prose { unmarked }
import ../words/verdict { Verdict }
import ./dotted { Dotted }
import ./sentences { Sentences }

pub view Outcome(paste: Paste) {
  live verdict = Verdict.of_paste(paste)
  live has_host = paste.specimen.destination.machine() is not none

  <div class="outcome" role="status">
    <h2 class="eyebrow">
      if @has_host { "A click would first contact" } else { "No host to name" }
    </h2>
    <p class="headline" class.first-host={@has_host}>
      if @has_host { <Dotted host={@verdict.headline}/> } else { {unmarked(@verdict.headline)} }
    </p>
    <p class="detail"><Sentences prose={@verdict.detail}/></p>
    for note in notes_on(paste.specimen).filter(it => it.is_warning) key note.title {
      <p class="caution"><Icon name={icons.triangle_alert}/>{note.title}</p>
    }
  </div>
}
