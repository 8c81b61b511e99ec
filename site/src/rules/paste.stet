// What's pasted is read as an address. If it isn't one, a link may be picked out of it.
import ./address { split }
import ./destination { Destination }
import ./pieces { rejoined }
import ./sentence {
  has_at_sign_ahead, has_at_sign_in_section, has_at_sign_in_word, has_no_start, is_end, is_start,
  link_end, link_start, runs_on_to_at_sign,
}
import ./specimen { Specimen }

pub type Reading = whole | picked_out | several_links

// The text `before` and `after` the specimen is ignored. It's kept out of the specimen, so that
// nothing in it can change how the link is read. With several links, all of the text is ignored.
pub type Paste {
  pub readonly text: Text,
  pub readonly reading: Reading,
  pub readonly before: Text = "",
  pub readonly specimen: Specimen,
  pub readonly after: Text = "",
}
  // The ignored text and the colored pieces join back into exactly what was pasted.
  claim @before + rejoined(@specimen.pieces) + @after == @text
  // The link is laid out from its own text alone.
  claim @specimen == Specimen(@specimen.text)
  claim if @reading == :whole { @specimen.text == @text }
  claim if @reading == :picked_out {
    is_first_link(@text, @before.size, @text.size - @after.size)
      and has_no_start(@text, @text.size - @after.size, @text.size)
  }
  // No host is named from a link whose host section runs on to an at sign.
  claim if @reading == :picked_out and has_at_sign_in_section(@text, @text.size - @after.size) {
    (@specimen.address.path + @specimen.address.query + @specimen.address.fragment).size > 0
  }
  // Nor from one whose word does, since an address inside the link could run on to that.
  claim if @reading == :picked_out { not has_at_sign_in_word(@text, @text.size - @after.size) }
  claim if @reading == :several_links {
    @specimen.text.is_empty() and @specimen.destination.named_machine() is none
  }

spec fn is_first_link(text: [u8], start: Int, end: Int) -> Bool {
  is_start(text, start) and has_no_start(text, 0, start) and is_end(text, start, end)
}

pub fn Paste.new(text: Str) -> Paste {
  claim result.text == text

  // Text with any other verdict, or with no link, is read whole.
  spec is_address = Destination.of(split(text)) != :nowhere(:not_an_address)
  claim if is_address or has_no_start(text, 0, text.size) { result.reading == :whole }

  // Otherwise a second link is reported, and a lone one is picked out unless an at sign follows it.
  claim every start: Size, end: Size {
    if not is_address and is_first_link(text, start, end) {
      (result.reading == :several_links) == not has_no_start(text, end, text.size)
        and (result.reading != :whole or has_at_sign_ahead(text, end))
    }
  }

  specimen = Specimen(text)
  if specimen.destination == :nowhere(:not_an_address) and pick_out(text) is some(paste) {
    return paste
  }

  Paste { text, reading: :whole, specimen }
}

fn pick_out(text: Str) -> Paste? {
  start = try link_start(text, 0)
  end = link_end(text, start)
  if link_start(text, end) is not none {
    return Paste { text, reading: :several_links, before: text, specimen: Specimen("") }
  }

  // In `https://bank.example"@a.example`, what comes before the quote is only a user name.
  specimen = Specimen(text[start..end])
  is_open = specimen.address.path + specimen.address.query + specimen.address.fragment == ""
  if is_open and runs_on_to_at_sign(text, end) { return none }

  Paste { text, reading: :picked_out, before: text[..start], specimen, after: text[end..] }
}
