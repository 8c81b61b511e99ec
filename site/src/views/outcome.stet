import ../rules/paste { Paste }
import ../words/verdict { Verdict }
import ./dotted { Dotted }
import ./sentences { Sentences }
import ./warnings { Warnings }

pub view Outcome(paste: Paste) {
  live verdict = Verdict.of_paste(paste)

  <div class="outcome" role="status">
    if @verdict.headline is :host(host) {
      <h2 class="eyebrow">"A click would first contact"</h2>
      <p class="headline first-host"><Dotted host={host}/></p>
    } else {
      <h2 class="eyebrow">"No host to name"</h2>
      <p class="headline">{@verdict.headline.label()}</p>
    }
    <p class="detail"><Sentences prose={@verdict.detail}/></p>
    <Warnings specimen={paste.specimen}/>
  </div>
}
