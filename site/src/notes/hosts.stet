// Notes on hosts that aren't what they seem.
import unicode
import ../rules/host { Machine }
import ../rules/idna { Name }
import ../rules/runs { code_of }
import ../rules/scheme { Scheme, without_breaks }
import ../rules/specimen { Specimen }
import ../words/prose { quote, series }
import ./look_alikes { as_it_looks, mixes_alphabets }
import ./note { Note, places_where }

const familiar_endings: List<Text> = ["com", "org", "gov", "edu"]

pub fn host_notes(specimen: Specimen) -> List<Note> {
  machine = specimen.destination.named_machine() else return []
  written = without_breaks(specimen.address.host)
  notes: List<Note?> = match machine {
    :named(name) => [international_note(name), prefix_note(name), spelling_note(written, name)]
    :numbered(_) => [number_note(written, machine, specimen.address.kind())]
  }

  places = places_where(specimen, piece => piece.part == :host)
  notes.filter_map(note => Note { ..try note, places })
}

fn international_note(name: Name) -> Note? {
  if not name.is_international() { return none }

  foreign = Set.of(name.readable.char_list().filter(c => c.utf8_size() > 1))
  var letters = List<Text>()
  for c in foreign { letters.push(describe_letter(c)) }

  facts = "{quote(name.readable)} has {series(letters)}. Browsers look such a name up in an "
    + "ASCII spelling called Punycode, which here is {quote(name.ascii)}."
  imitated = as_it_looks(name.readable)
  if imitated.bytes.is_ascii() {
    body = "{facts} It’s a different name from {quote(imitated)}."
    Note { title: "These letters only look Latin", body, is_warning: true }
  } else if name.readable.split('.').list().any(label => mixes_alphabets(label)) {
    Note { title: "This host name mixes alphabets", body: facts, is_warning: true }
  } else {
    Note { title: "This is an international host name", body: facts }
  }
}

fn describe_letter(c: Char) -> Text {
  script = unicode.script(c)
  script_name = if script is :common | :inherited {
    ""
  } else {
    "{script.name[..1].upper_ascii()}{script.name[1..].replace("_", " ")} "
  }

  "{script_name}{quote("{c}")} ({code_of(c)})"
}

// In "shop.com.au" the "com" is part of the ending, so two more labels have to follow it.
fn prefix_note(name: Name) -> Note? {
  labels = name.readable.trim_suffix(".").split('.').list()
  for at in 1..labels.size - 2 {
    if not familiar_endings.has(labels[at]) { continue }
    body = "This one begins with {quote(labels[..at + 1].join("."))}, but those are only labels "
      + "under {quote(labels[at + 1..].join("."))}, whose owner can make up any that they like."
    return Note { title: "A host name is read from the right", body, is_warning: true }
  }

  none
}

fn spelling_note(written: Str, name: Name) -> Note? {
  lower = unicode.lower_simple(written)
  if lower == name.ascii or lower == name.readable { return none }

  body = "Browsers decode a host, drop its invisible characters and make decorated ones plain. "
    + "So {quote(written)} means {quote(name.readable)}."
  Note { title: "The host’s spelling is disguised", body, is_warning: true }
}

fn number_note(written: Str, machine: Machine, scheme: Scheme) -> Note {
  whereabouts = match machine {
    :numbered(number) if number.scope() is :loopback | :unspecified =>
      "It leads back to the computer that opens the link."
    :numbered(number) if number.scope() is :private | :link_local =>
      "It leads into the private network of whoever opens the link."
    else => "There’s no name to say who runs it."
  }

  if machine is :numbered(:v4(_)) and written != machine.text() {
    (readers, verb) = if scheme.is_special() { ("Browsers", "is") } else { ("Some apps", "may be") }
    body = "{readers} read {quote(written)} as {quote(machine.text())}. {whereabouts}"
    return Note { title: "This {verb} an IP address in disguise", body, is_warning: true }
  }

  Note { title: "The host is an IP address", body: whereabouts }
}
