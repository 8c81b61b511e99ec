import ../rules/runs { made_visible, runs_of }

// Draws exactly `text`. The sign for an invisible character comes from the style sheet, so that
// it's no part of what someone selects and copies.
pub view Marked(text: Str) {
  for at, run in runs_of(text) key at {
    if run.style == :invisible {
      <span class="run-invisible" data-sign={made_visible(run.text)}><span>{run.text}</span></span>
    } else {
      <span class="run-{run.style.name}">{run.text}</span>
    }
  }
}
