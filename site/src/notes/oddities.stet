// Notes on what happens to a link as it's passed around, and on what browsers forgive in one.
import ../rules/runs { is_invisible }
import ../rules/scheme { scheme_name, without_breaks }
import ../rules/specimen { Specimen }
import ../words/prose { quote }
import ./note { Note, places_where }

pub fn line_break_note(specimen: Specimen) -> Note? {
  places = places_where(
    specimen,
    piece => piece.part != :margin and without_breaks(piece.text()) != piece.text(),
  )
  if places.is_empty() { return none }

  body = "Browsers drop line breaks and tabs, so all of this is read as one address. "
    + "If it’s several links, paste them one at a time."
  Note { title: "There are line breaks or tabs in it", body, places }
}

pub fn invisible_note(specimen: Specimen) -> Note? {
  places =
    places_where(specimen, piece => without_breaks(piece.text()).char_list().any(is_invisible))
  if places.is_empty() { return none }

  body = "Each is shown here by its code, in a dashed box. Elsewhere they can hide inside a name, "
    + "or make the text after them run backward."
  Note { title: "Some characters are invisible", body, places, is_warning: true }
}

pub fn slashes_note(specimen: Specimen) -> Note? {
  slashes = without_breaks(specimen.address.slashes)
  if specimen.address.kind() is not (:http | :https) or slashes == "//" { return none }

  exception = " But on a page that has the same scheme, this one is a path within that page’s site."
  body = "Browsers accept any number of slashes or backslashes before the host."
    + (if slashes.size < 2 { exception } else { "" })
  places = places_where(specimen, piece => piece.part == :scheme)
  Note { title: "These aren’t the usual two slashes", body, places }
}

pub fn defanged_note(specimen: Specimen) -> Note? {
  address = specimen.address
  scheme = scheme_name(address.scheme)
  if scheme is not ("hxxp" | "hxxps") and not without_breaks(address.host).contains("[.]") {
    return none
  }

  // It's split again, since a backslash ends the host section under http but not under hxxp.
  rest = "{address.slashes}{address.user}{address.host}{address.port}{address.path}"
  real_scheme = if scheme is "" | "hxxp" | "hxxps" { "http" } else { scheme[..] }
  restored = Specimen("{real_scheme}:{without_breaks(rest).replace("[.]", ".")}")
  machine = try restored.destination.named_machine()
  body = "People write {quote("hxxp")} or {quote("[.]")} so that a suspect link can’t be clicked. "
    + "With that undone, its host is {quote(machine.text())}."
  places = places_where(specimen, piece => piece.part is :scheme | :host | :words)
  Note { title: "This link has been defanged", body, places }
}
