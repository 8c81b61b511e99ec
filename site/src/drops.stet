// A browser opens a link or a file that's dropped on a page, unless the page takes it. An element's
// own `on.drop` wouldn't hear the margins, so these listeners are on the window.
import browser
import ./bench

pub fn take_all() {
  window.on_dragenter(event => invite(event))
  window.on_dragover(event => invite(event))
  window.on_drop(event => {
    event.prevent_default()
    if event.data_transfer is some(dropped) { bench.receive(text_of(dropped)) }
  })
}

fn invite(event: DragEvent) {
  event.prevent_default()

  // A move would delete the text from wherever it came from.
  dragged = event.data_transfer else return
  if dragged.effect_allowed == "copyMove" { dragged.drop_effect = "copy" }
}

// A link may come only as a list of addresses. So may a file, whose address isn't wanted.
fn text_of(dropped: DataTransfer) -> Text {
  text = dropped.get_data("text/plain")
  if text.is_empty() and dropped.files.is_empty() {
    dropped.get_data("text/uri-list")
  } else {
    text
  }
}
