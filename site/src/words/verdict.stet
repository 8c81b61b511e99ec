// Says in words where a click goes.
import ../rules/address { Address }
import ../rules/destination { Fault }
import ../rules/host { Machine }
import ../rules/paste { Paste }
import ../rules/scheme { Scheme, without_breaks }
import ../rules/specimen { Specimen }
import ./prose { quote, unmarked }

// This is the host if a click contacts one, and otherwise prose that says what happens.
pub type Headline = host(Text) | prose(Text)

pub data Verdict { headline: Headline, detail: Text }

const ask_for_link_alone = "Paste the link by itself, without the words round it."

pub fn Verdict.of(specimen: Specimen) -> Verdict {
  claim if specimen.destination.machine() is some(machine) {
    result.headline == :host(machine.text())
  } else {
    result.headline is :prose(_)
  }

  claim if specimen.destination is :web(_, some(port)) {
    result.detail.contains(" on port {port},")
      or result.detail.contains(" on port {port} ")
      or result.detail.contains(" on port {port}.")
  }

  Verdict { headline: Headline.of(specimen), detail: detail(specimen) }
}

pub fn Verdict.of_paste(paste: Paste) -> Verdict {
  claim if paste.specimen.destination.machine() is some(machine) {
    result.headline == :host(machine.text())
  } else {
    result.headline is :prose(_)
  }

  claim paste.treatment is :several_links | :unclear_end
    or result.detail.starts_with(Verdict.of(paste.specimen).detail)

  verdict = Verdict.of(paste.specimen)
  match paste.treatment {
    :whole => verdict
    :picked_out => Verdict {
      ..verdict,
      detail: "{verdict.detail} The link was picked out of other text.",
    }
    :several_links => Verdict {
      headline: :prose("There’s more than one link"),
      detail: "Paste one at a time.",
    }
    :unclear_end => Verdict {
      headline: :prose("It’s unclear where the link ends"),
      detail: "An @ comes after it, and could change a host. {ask_for_link_alone}",
    }
  }
}

// Only the outer host can decide whether anyone gets to an address that's nested in its link.
pub fn if_followed(specimen: Specimen) -> Text {
  claim if specimen.destination.machine() is some(machine) {
    result.ends_with("{quote(machine.text())}.")
  }

  verdict = Verdict.of(specimen)
  match verdict.headline {
    :host(host) => "If you were sent on to this address, it would contact {quote(host)}."
    :prose(prose) => "{prose}. {verdict.detail}"
  }
}

pub fn Headline.of(specimen: Specimen) -> Headline {
  match specimen.destination {
    :web(machine, _) | :shared_file(machine) => :host(machine.text())
    :local_file => :prose("Opens a file")
    :app(scheme, _) => :prose("Starts the app for {quote("{scheme}:")} links")
    :script => :prose("Runs a script")
    :content => :prose("Opens content packed in the link")
    :mail => :prose("Starts an email")
    :phone => :prose("Starts a call or a text message")
    :same_site => :prose("Stays on the same site")
    :nowhere(:not_an_address) => :prose("This isn’t a web address")
    :nowhere(_) => :prose("This address is broken")
  }
}

// Returns the headline for a place that doesn't set quotations apart.
pub fn Headline.label(self) -> Text {
  match self {
    :host(host) => host
    :prose(prose) => unmarked(prose)
  }
}

fn detail(specimen: Specimen) -> Text {
  match specimen.destination {
    :web(machine, port) => spelling(machine) + connection(specimen.address.kind(), port)
    :shared_file(_) =>
      "It asks for a shared file. Windows may send that machine your sign-in details."
    :local_file => "No host is named, though a path can lead to a network drive."
    :app(_, some(machine)) => handover(specimen.address, machine)
    :app(_, none) => "The app decides what to contact."
    :script => "The script would act as the page that it’s clicked in, and could contact any host."
    :content => "The content could be a whole page, which could contact any host."
    :mail | :phone => "Nothing is sent until you go on with it."
    :same_site => "It names no host, so it leads to the site of whichever page it’s on."
    :nowhere(fault) => explain(fault)
  }
}

// Under a scheme that it doesn't know, a browser passes the host on as it's written. One with
// brackets is the exception, since it may be respelled or refused.
fn handover(address: Address, machine: Machine) -> Text {
  plainly = "The app decides what to contact."
  if address.kind().is_special() {
    return "{plainly} It’s given the host {quote(machine.text())}."
  }

  written = without_breaks(address.host)
  with_guess = "The app decides what to contact, which may be {quote(machine.text())}."
  if written.has('[') { return with_guess }

  opening = if written.lower_ascii() == machine.text() { plainly } else { with_guess }
  "{opening} It’s given the host {quote(written)}."
}

// The readable spelling is left to the notes, since here a look-alike would seem to be vouched for.
fn spelling(machine: Machine) -> Text {
  if machine is :named(name) and name.is_international() {
    "That’s the ASCII spelling of an international name. "
  } else {
    ""
  }
}

fn connection(scheme: Scheme, port: u16?) -> Text {
  on_port = if port is some(number) { " on port {number}" } else { "" }
  match scheme {
    :https => "It connects{on_port}, with encryption. That says nothing about who runs the host."
    :http => "It connects{on_port} without encryption, unless the browser upgrades it."
    else => "No scheme is written, so this takes it for a web address{on_port}."
  }
}

table explain(fault: Fault) -> Str {
  :no_host        => "Its host is missing."
  :bad_host       => "Its host isn’t a valid name or IP address, though a lenient browser may try it."
  :bad_port       => "Its port isn’t a number from 0 to 65535."
  :not_an_address => ask_for_link_alone
}
