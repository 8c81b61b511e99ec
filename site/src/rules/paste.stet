// What's pasted is read as an address. If it isn't one, a link may be picked out of it.
import ./sentence { link_end, link_start, runs_on_to_at_sign }
import ./specimen { Specimen }

pub type Reading = whole | picked_out | several_links

// The text `before` and `after` the specimen is ignored. It's kept out of the specimen, so that
// nothing in it can change how the link is read. With several links, all of the text is ignored.
pub type Paste {
  pub readonly text: Text,
  pub readonly reading: Reading,
  pub readonly before: Text = "",
  pub readonly specimen: Specimen,
  pub readonly after: Text = "",
}

pub fn Paste.new(text: Str) -> Paste {
  specimen = Specimen(text)
  if specimen.destination == :nowhere(:not_an_address) and pick_out(text) is some(paste) {
    return paste
  }

  Paste { text, reading: :whole, specimen }
}

fn pick_out(text: Str) -> Paste? {
  start = try link_start(text, 0)
  end = link_end(text, start)
  if link_start(text, end) is not none {
    return Paste { text, reading: :several_links, before: text, specimen: Specimen("") }
  }

  // In `https://bank.example"@a.example`, what comes before the quote is only a user name.
  specimen = Specimen(text[start..end])
  is_open = specimen.address.path + specimen.address.query + specimen.address.fragment == ""
  if is_open and runs_on_to_at_sign(text, end) { return none }

  Paste { text, reading: :picked_out, before: text[..start], specimen, after: text[end..] }
}
