// A plate shows the pasted address, or what peeling one piece has uncovered.
import icons { Icon }
import ../bench
import ../rules/dissection { Peeling }
import ../rules/exposure { can_peel }
import ../rules/onion { Onion }
import ../rules/paste { Paste }
import ../words/labels { kinds_off, layers_off, remarks_on, source_of }
import ../words/prose { plain }
import ../words/report { report_on }
import ../words/verdict { if_followed }
import ./annotated { Annotated }
import ./marked { Marked }
import ./sentences { Sentences }

const max_indents = 4

pub view PastedPlate(paste: Paste) {
  <section id="plate-" class="pasted" tabindex="-1">
    <div class="plate">
      <header>
        <h2>"The address as pasted"</h2>
        <div class="tools">
          <button class="small ghost" on.click={bench.copy_text(report_on(bench.current))}>
            <Icon name={icons.clipboard_list}/>"Copy a report"
          </button>
        </div>
      </header>
      <Annotated specimen={paste.specimen} route={[]} before={paste.before} after={paste.after}/>
    </div>
  </section>
}

pub view PeeledPlate(peeling: Peeling) {
  live id = bench.id_of(peeling.route)

  // The button goes with the last layer, so the plate keeps the focus for it.
  <section id="plate-{@id}" class="peeled part-{peeling.piece.part.name}" tabindex="-1">
    <div class="plate" style.--depth={min(peeling.route.size, max_indents)}>
      <PeeledHeader peeling={peeling}/>
      if peeling.exposure is :address(specimen) {
        <Annotated specimen={specimen} route={peeling.route}/>
        <p class="followed"><Sentences prose={if_followed(specimen)}/></p>
      } else {
        <Layers onion={peeling.onion}/>
      }
      for remark in remarks_on(peeling) { <p class="remark">{remark}</p> }
      if can_peel(peeling.onion) {
        <button class="again small primary" on.click={bench.peel(peeling.route)}>
          <Icon name={icons.layers}/>"Peel another layer"
        </button>
      }
    </div>
  </section>
}

view PeeledHeader(peeling: Peeling) {
  <header>
    <h2>
      <Icon name={icons.corner_down_right}/>
      " Inside "
      <Sentences prose={source_of(peeling)}/>
    </h2>
    <span class="count">{layers_off(peeling.onion.peeled())}</span>
    if kinds_off(peeling.onion) is some(kinds) { <span class="kinds">{kinds}</span> }
    <div class="tools">
      if peeling.onion.peeled() > 1 {
        <button class="small ghost" on.click={bench.put_back(peeling.route)}>
          "Put a layer back"
        </button>
      }
      <button
        class="small ghost"
        on.click={bench.copy_text(peeling.onion.exposed().value.utf8_lossy())}
      >
        "Copy"
      </button>
      <button
        class="small ghost icon"
        aria-label="Close {plain(source_of(peeling))}"
        on.click={bench.close(peeling.route)}
      >
        <Icon name={icons.x}/>
      </button>
    </div>
  </header>
}

view Layers(onion: Onion) {
  <dl class="layers" translate="no">
    for count in 0..=onion.peeled() {
      <div>
        <dt>{layers_off(count)}</dt>
        <dd class="verbatim"><Marked text={onion.listing(count).utf8_lossy()}/></dd>
      </div>
    }
  </dl>
}
