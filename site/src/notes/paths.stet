import url
import ../rules/dots { as_read, has_dot_segment }
import ../rules/specimen { Specimen }
import ../words/prose { quote }
import ./note { Note, places_where }

pub fn dot_segment_note(specimen: Specimen) -> Note? {
  if not specimen.address.has_segments() { return none }

  places = places_where(
    specimen,
    piece => piece.part == :path and has_dot_segment(as_read(specimen.address, piece.value)),
  )
  if places.is_empty() { return none }

  path = as_read(specimen.address, specimen.address.path)
  outcome = if path.starts_with("/") {
    "A browser works these out first, so the path that it asks for is {quote(url.remove_dot_segments(path))}."
  } else {
    "Where they lead depends on the page that the link is on."
  }

  encoded = if path.lower_ascii().contains("%2e") {
    " A dot counts even if it’s written {quote("%2e")}."
  } else {
    ""
  }

  body = "{quote(".")} stays in the same folder, and {quote("..")} goes up one.{encoded} {outcome}"
  Note { title: "The path has dot segments", body, places }
}
