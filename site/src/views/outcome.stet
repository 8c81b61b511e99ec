import icons { Icon }
import ../notes/all { notes_on }
import ../rules/specimen { Specimen }
import ../words/verdict { Verdict }
import ./dotted { Dotted }
import ./sentences { Sentences }

pub view Outcome(specimen: Specimen) {
  live verdict = Verdict.of(specimen)
  live has_host = specimen.destination.machine() is not none

  <div class="outcome" role="status">
    <h2 class="eyebrow">
      if @has_host { "A click would first contact" } else { "No host to name" }
    </h2>
    <p class="headline" class.first-host={@has_host}>
      if @has_host { <Dotted host={@verdict.headline}/> } else { {@verdict.headline} }
    </p>
    <p class="detail"><Sentences prose={@verdict.detail}/></p>
    for note in notes_on(specimen).filter(it => it.is_warning) key note.title {
      <p class="caution"><Icon name={icons.triangle_alert}/>{note.title}</p>
    }
  </div>
}
