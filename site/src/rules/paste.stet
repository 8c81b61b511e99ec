// What's pasted is read as an address. If it's a message, a link may be picked out of it.
import ./address { split }
import ./destination { Destination }
import ./pieces { rejoined }
import ./scheme { Scheme, scheme_size }
import ./message {
  has_at_sign_in_section, has_at_sign_in_word, has_no_start, has_start_after_gap, is_end, is_gap,
  is_start, link_end, link_start, next_gap, section_runs_on_to_at_sign, word_runs_on_to_at_sign,
}
import ./specimen { Specimen }

// How a paste was taken. A link has an `unclear_end` if an at sign after it may be part of it.
pub type Treatment = whole | picked_out | several_links | unclear_end

// The text `before` and `after` the specimen is ignored. It's kept out of the specimen, so that
// nothing in it can change how the link is read. If no link is picked out of a message, all of its
// text is ignored.
pub type Paste {
  pub readonly text: Text,
  pub readonly treatment: Treatment,
  pub readonly before: Text = "",
  pub readonly specimen: Specimen,
  pub readonly after: Text = "",
}
  // The ignored text and the colored pieces join back into exactly what was pasted.
  claim @before + rejoined(@specimen.pieces) + @after == @text
  // The link is laid out from its own text alone.
  claim @specimen == Specimen(@specimen.text)
  claim if @treatment == :whole { @specimen.text == @text }
  claim if @treatment == :picked_out {
    is_first_link(@text, @before.size, @text.size - @after.size)
      and has_no_start(@text, @before.size + 1, @text.size)
  }
  // An address that the message begins with isn't passed over for a later link.
  claim if @treatment == :picked_out { split(@text).kind() is not (:http | :https) }
  // No host is named from a link whose host section runs on to an at sign.
  claim if @treatment == :picked_out and has_at_sign_in_section(@text, @text.size - @after.size) {
    (@specimen.address.path + @specimen.address.query + @specimen.address.fragment).size > 0
  }
  // Nor from one whose word does, since an address inside the link could run on to that.
  claim if @treatment == :picked_out { not has_at_sign_in_word(@text, @text.size - @after.size) }
  claim if @treatment is :several_links | :unclear_end {
    @specimen.text.is_empty() and @specimen.destination.named_machine() is none
  }

spec fn is_first_link(text: [u8], start: Int, end: Int) -> Bool {
  is_start(text, start) and has_no_start(text, 0, start) and is_end(text, start, end)
}

spec fn is_cut_off(text: Str, start: Size, end: Size) -> Bool {
  address = split(text[start..end])
  has_at_sign_in_word(text, end)
    or (has_at_sign_in_section(text, end)
      and (address.path + address.query + address.fragment).size == 0)
}

pub fn Paste.new(text: Str) -> Paste {
  claim result.text == text
  claim (result.treatment == :whole)
    == (not is_message(Specimen(text)) or has_no_start(text, 0, text.size))
  claim result.treatment == :whole or pick_out(Specimen(text)) == result

  specimen = Specimen(text)
  if is_message(specimen) and pick_out(specimen) is some(paste) { return paste }
  Paste { text, treatment: :whole, specimen }
}

fn is_message(whole: Specimen) -> Bool {
  // Words aren't read as an address if a link follows them, unless the first has another scheme.
  spec is_address = whole.destination != :nowhere(:not_an_address)
  spec first = whole.address.before.size
  claim result
    == (not is_address
      or (has_start_after_gap(whole.text, first) and not has_other_scheme(whole.text, first)))

  // An address with no white space or `<` inside it is never searched.
  claim if result and is_address {
    any at in first..whole.text.size - whole.address.after.size { is_gap(whole.text, at) }
  }

  if whole.destination == :nowhere(:not_an_address) { return true }

  start = whole.address.before.size
  link_start(whole.text, next_gap(whole.text, start)) is not none
    and not has_other_scheme(whole.text, start)
}

// The word is read by itself, since a scheme would run on over a line break into the next one.
fn has_other_scheme(text: Str, start: Size) -> Bool {
  word = text[start..next_gap(text, start)]
  Scheme.read(word[..scheme_size(word)]) is not (:missing | :http | :https)
}

fn pick_out(whole: Specimen) -> Paste? {
  claim (result is none) == has_no_start(whole.text, 0, whole.text.size)
  claim if result is some(paste) { paste.text == whole.text and paste.treatment != :whole }

  // A second link is reported, and a lone one is picked out unless an at sign follows it.
  claim every start: Size, end: Size {
    if result is some(paste) and is_first_link(whole.text, start, end) {
      (paste.treatment == :several_links)
          == (whole.address.kind() is :http | :https
            or not has_no_start(whole.text, start + 1, whole.text.size))
        and (paste.treatment != :unclear_end or is_cut_off(whole.text, start, end))
    }
  }

  text = whole.text
  start = try link_start(text, 0)

  // A web address at the start is a link too, however its slashes are spelled.
  if whole.address.kind() is :http | :https or link_start(text, start + 1) is not none {
    return all_ignored(text, :several_links)
  }

  // In `https://bank.example"@a.example`, what comes before the quote is only a user name. The
  // link needn't have a host yet, since `https://ann@ @a.example` gets one after the gap.
  end = link_end(text, start)
  specimen = Specimen(text[start..end])
  is_open = specimen.address.has_open_section()
  if word_runs_on_to_at_sign(text, end) or (is_open and section_runs_on_to_at_sign(text, end)) {
    return all_ignored(text, :unclear_end)
  }

  Paste { text, treatment: :picked_out, before: text[..start], specimen, after: text[end..] }
}

fn all_ignored(text: Str, treatment: Treatment) -> Paste {
  proved require treatment is :several_links | :unclear_end

  Paste { text, treatment, before: text, specimen: Specimen("") }
}
