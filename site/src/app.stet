import widgets/toasts
import ./bench
import ./drops
import ./rules/dissection { Dissection }
import ./views/intake { Intake }
import ./views/legend { Legend }
import ./views/outcome { Outcome }
import ./views/overview { Overview }
import ./views/plates { PastedPlate, PeeledPlate }

// Every peel goes through `bench.peel`, which takes off one layer at most.
claim never uses Dissection.peel except [bench.peel]

fn paste(event: TextEvent) {
  claim if event.text.is_blank() {
    bench.examine never called
  } else {
    bench.examine(text: event.text) called and bench.examine.calls.size == 1
  }

  event.prevent_default()
  bench.receive(event.text)
}

view Page() {
  <main id="top" on.paste={paste(event)} on.mount={drops.take_all()}>
    <header>
      <h1>"Web Address Anatomy"</h1>
      <p>"Take a link apart without opening it. What you paste never leaves this page."</p>
    </header>
    <Intake/>
    if bench.current.pasted.text.is_blank() {
      <p class="waiting">"Paste a link, however long or strange, or try one of the examples."</p>
    } else {
      <section class="summary dark">
        <Outcome paste={bench.current.pasted}/>
        <Overview findings={bench.uncovered}/>
      </section>
      <PastedPlate paste={bench.current.pasted}/>
      for peeling in bench.peelings { <PeeledPlate peeling={peeling}/> }
    }
    <Legend/>
    <toasts.ToastList/>
  </main>
}
