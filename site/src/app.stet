import widgets/toasts
import ./bench
import ./views/intake { Intake }
import ./views/outcome { Outcome }
import ./views/plates { PastedPlate, PeeledPlate }

view Page() {
  <main>
    <header>
      <h1>"Web Address Anatomy"</h1>
      <p>"Take a link apart without opening it. What you paste never leaves this page."</p>
    </header>
    <Intake/>
    if bench.current.pasted.text.is_blank() {
      <p class="waiting">"Paste a link, however long or strange, or try one of the examples."</p>
    } else {
      <section class="summary dark"><Outcome specimen={bench.current.pasted}/></section>
      <PastedPlate specimen={bench.current.pasted}/>
      for peeling in bench.peelings { <PeeledPlate peeling={peeling}/> }
    }
    <toasts.ToastList/>
  </main>
}
