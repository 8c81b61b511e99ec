import ../rules/pieces { Part }

table meaning(part: Part) -> Str? {
  :scheme                        => "How to connect, or which app to start."
  :user                          => "Anything before the host section’s last @. It has no say in where you go."
  :host                          => "The machine that a click contacts. Read it from the right."
  :port                          => "Which door of the host to knock on. It’s usually left out."
  :path                          => "What to ask the host for."
  :query                         => "Parameters for the host. Other addresses often hide here."
  :fragment                      => "It isn’t sent to the host, but the page’s scripts can read it."
  :margin or :password or :words => none
}

pub view Legend() {
  <footer>
    <h2 class="eyebrow">"What the parts mean"</h2>
    <dl>
      for part in Part.all {
        explanation = meaning(part) else continue
        <div class="part-{part.name}"><dt>{part.label}</dt><dd>{explanation}</dd></div>
      }
      <div class="part-margin">
        <dt>"percent encoding"</dt>
        <dd>"One layer turns / into %2F, and a second turns that into %252F."</dd>
      </div>
    </dl>
  </footer>
}
