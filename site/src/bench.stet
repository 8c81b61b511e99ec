// The page's state: what's been pasted, and how far it's been peeled.
import widgets/toasts
import ./examples { Example }
import ./rules/dissection { Dissection, Route }
import ./words/findings { findings_in }

pub var current = Dissection(Example.wrapped.link())
pub live peelings = @current.peelings()
pub live uncovered = findings_in(@current)

// A new text starts with every layer on.
pub fn examine(text: Str) { @current = Dissection(text) }

// A paste or a drop replaces the whole link. If it were added to the old one, the page could go on
// naming that one's host.
pub fn receive(text: Str) {
  claim if text.is_blank() {
    examine never called
  } else {
    examine(text: text) called and examine.calls.size == 1
  }

  if text.is_blank() { return }
  examine(text)
  Window.scroll_to("top")
}

pub fn peel(route: Route) {
  claim Dissection.peel(route: route) called and Dissection.peel.calls.size == 1

  did_peel = @current.peel(route)
  if @current.clicks(route) == 0 { return toasts.show("Nothing in that parameter is encoded.") }
  if not did_peel { toasts.show("That one is already open.") }
  show_plate(route)
}

pub fn put_back(route: Route) {
  @current.put_back(route)
  if @current.clicks(route) == 0 { focus_piece(route) }
}

pub fn close(route: Route) {
  @current.close(route)
  focus_piece(route)
}

// Ends the ids of a piece and of the plate that shows what's inside it.
pub fn id_of(route: Route) -> Text { route.map(place => "{place}").join("-") }

pub fn go_to_plate(route: Route) {
  Window.focus("plate-{id_of(route)}")
  show_plate(route)
}

fn show_plate(route: Route) { Window.scroll_into_view("plate-{id_of(route)}") }

fn focus_piece(route: Route) { Window.focus("piece-{id_of(route)}") }

pub action copy_text(text: Text) {
  queue if running

  if await Clipboard.write(text) {
    toasts.show("Copied.", kind: :success)
  } else {
    toasts.show("This browser wouldn’t copy it.", kind: :error)
  }
}
