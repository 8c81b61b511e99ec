import ../bench
import ../examples { Example }

pub view Intake() {
  live text = bench.current.pasted.text

  fn clear() {
    bench.examine("")
    Window.focus("address")
  }

  <section>
    <div class="caption">
      <label class="eyebrow" for="address">"Paste a web address"</label>
      <span id="paste-rule" class="muted">"A paste replaces the whole link."</span>
    </div>
    // Some browsers send what's typed to a server to check its spelling.
    <textarea
      id="address"
      aria-describedby="paste-rule"
      placeholder="https://…"
      spellcheck="false"
      autocapitalize="off"
      autocomplete="off"
      value={@text}
      on.input={bench.examine(value)}
    ></textarea>
    <div class="examples" role="group" aria-label="Examples">
      <span class="muted">"Or try"</span>
      for example in Example.all {
        <button
          class="small"
          aria-pressed={@text == example.link()}
          on.click={bench.examine(example.link())}
        >
          {example.title}
        </button>
      }
    </div>
    <button class="clear small ghost" disabled={@text.is_empty()} on.click={clear()}>
      "Clear"
    </button>
  </section>
}
