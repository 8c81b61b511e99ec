// Notes on the two ways in which an at sign can make the wrong name look like the host.
import ../rules/scheme { without_breaks }
import ../rules/specimen { Specimen }
import ../words/prose { quote }
import ./note { Note, places_where }

// These are the full stop, its wide forms, and characters that pass for a dot or a slash.
const dots_and_slashes = ".\u{3002}\u{ff0e}\u{ff61}\u{2024}/\u{2044}\u{2215}"

pub fn user_note(specimen: Specimen) -> Note? {
  if specimen.destination == :nowhere(:not_an_address) { return none }

  credentials = try specimen.address.user.strip_suffix("@")
  name = without_breaks(credentials.cut(':').0).percent_decode_lenient().utf8_lossy()
  places = places_where(specimen, piece => piece.part is :user | :password)
  real_host = match specimen.destination.machine() {
    some(machine) => "The host is {quote(machine.text())}."
    none => "Only what follows it can be the host."
  }

  if name.char_list().any(c => dots_and_slashes.chars.has(c)) {
    body = "{quote(name)} looks like a site, but it comes before the last @ of the host section, "
      + "so it’s only a user name, and anyone can write anything there. {real_host}"
    return Note { title: "The name before the @ is not the host", body, places, is_warning: true }
  }

  caution = if credentials.has(':') {
    " If the password is real, take care where you share this link."
  } else {
    ""
  }

  body =
    "Whatever comes before the @ is for signing in, however familiar it looks. {real_host}{caution}"

  // A user name is ordinary in an ssh: address, but hardly ever honest in a link to a web page.
  is_warning = specimen.address.kind() is :http | :https
  Note { title: "A user name comes before the host", body, places, is_warning }
}

pub fn late_at_sign_note(specimen: Specimen) -> Note? {
  machine = try specimen.destination.machine()
  place = try specimen.pieces.find_where(piece => piece.part is :path | :query | :fragment)
  piece = specimen.pieces[place]
  value = without_breaks(piece.value)
  (between, some(decoy)) = value.cut('@') else return none

  // "/@ann" is an ordinary path, and "?to=ann@a.example" an ordinary parameter.
  is_decoy =
    piece.opening == `\` or (piece.part != :path and piece.name.is_empty() and between.is_empty())
  if not is_decoy { return none }

  others = if piece.opening == `\` {
    " Programs other than browsers may read it the other way."
  } else {
    ""
  }

  body = "The {quote(piece.opening)} ends the host section before the @ is reached, so a browser "
    + "contacts {quote(machine.text())} and not {quote(decoy)}.{others}"
  Note { title: "This @ comes too late to count", body, places: [place], is_warning: true }
}
