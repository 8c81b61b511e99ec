part of exposure

// Whatever is planted between a piece's "https://" and an at sign, and however many layers come
// off, the host of the address that's given begins after that at sign.
pub proof fn peeling_makes_no_host_of_planted_text(
  onion: Onion,
  piece: Piece,
  count: Size,
  start: [u8],
  planted: [u8],
  rest: [u8],
) {
  require start == "https://" or start == "http://"
  require first_value(piece) == start + planted + "@" + rest and stays_in_section(planted)
  require planted.size > 0 and planted[0] > ' '
  require is_peeled_from(onion, piece, count) and is_utf8(decoded(first_value(piece), count))
  claim if address_in(onion) is some(specimen) and onion.specimen_at(0) returns _ {
    host_start(specimen.address) > start.size + decoded(planted, count).size
  }

  if address_in(onion) is some(specimen) and onion.specimen_at(0) returns written {
    sent = if piece.wrapper is some(wrapper) {
      wrapper.respelled
    } else {
      without_breaks(piece.value)
    }

    prove onion.layers[0].value == sent
    prove written.text == sent
    prove onion.layers[0].value[start.size + planted.size] == '@'
    at_sign_rules_out_base64(onion, start + planted, rest, count)
    user_begins_with_planted(written, start, planted, rest)
    user = written.address.user
    prove user == planted + "@" + user[planted.size + 1..]
    prove not written.address.is_bare()
    prove keeps_user_name(onion, 0)
    prove stays_in_section(decoded(user, count))
    peeling_keeps_at_sign(planted, user[planted.size + 1..], count)

    // So the planted text is still inside the host section once it's decoded.
    prove stays_in_section(decoded(planted, count))
    peeling_keeps_at_sign(start + planted, rest, count)
    peeling_keeps_plain_start(start, planted, count)
    host_follows_planted(specimen, start, decoded(planted, count), decoded(rest, count))
  }
}

// An at sign is no hex digit, so no escape spans one.
proof fn decoding_keeps_at_sign(before: [u8], after: [u8]) {
  decreases before.size
  claim url.percent_decode_spec(before + "@" + after)
    == url.percent_decode_spec(before) + "@" + url.percent_decode_spec(after)

  if before.size >= 1 { decoding_keeps_at_sign(before[1..], after) }
  if before.size >= 3 { decoding_keeps_at_sign(before[3..], after) }
}

proof fn peeling_keeps_at_sign(before: [u8], after: [u8], times: Int) {
  claim decoded(before + "@" + after, times) == decoded(before, times) + "@" + decoded(after, times)

  if times > 0 {
    peeling_keeps_at_sign(before, after, times - 1)
    decoding_keeps_at_sign(decoded(before, times - 1), decoded(after, times - 1))
  }
}

// Nor is it a digit of Base64, so all the layers under one are percent encoding.
proof fn at_sign_rules_out_base64(onion: Onion, before: [u8], after: [u8], depth: Int) {
  require onion.layers[0].value == before + "@" + after and 0 <= depth < onion.layers.size
  decreases depth
  claim onion.layers[depth].value == decoded(before + "@" + after, depth)

  if depth > 0 {
    at_sign_rules_out_base64(onion, before, after, depth - 1)
    peeling_keeps_at_sign(before, after, depth - 1)
  }
}

proof fn decoding_keeps_plain_start(start: [u8], rest: [u8]) {
  require not start.has('%')
  decreases start.size
  claim url.percent_decode_spec(start + rest) == start + url.percent_decode_spec(rest)

  if start.size > 0 { decoding_keeps_plain_start(start[1..], rest) }
}

proof fn peeling_keeps_plain_start(start: [u8], rest: [u8], times: Int) {
  require not start.has('%')
  claim decoded(start + rest, times) == start + decoded(rest, times)

  if times > 0 {
    peeling_keeps_plain_start(start, rest, times - 1)
    decoding_keeps_plain_start(start, decoded(rest, times - 1))
  }
}

proof fn user_begins_with_planted(specimen: Specimen, start: [u8], planted: [u8], rest: [u8]) {
  require start == "https://" or start == "http://"
  require specimen.text == start + planted + "@" + rest and stays_in_section(planted)
  require split(specimen.text) returns _
  require planted.size > 0 and planted[0] > ' '
  claim specimen.address.user.starts_with(planted + "@")

  address = specimen.address
  user_start = address.before.size + address.scheme.size + address.slashes.size
  host_follows_planted(specimen, start, planted, rest)
  prove specimen.text[address.scheme.size..user_start] == address.slashes
  prove specimen.text[user_start] != '/'
}

proof fn host_follows_planted(specimen: Specimen, start: [u8], planted: [u8], rest: [u8]) {
  require start == "https://" or start == "http://"
  require specimen.text == start + planted + "@" + rest and stays_in_section(planted)
  claim host_start(specimen.address) - specimen.address.user.size
    <= start.size + planted.size
    < host_start(specimen.address)

  planted_text_is_not_the_host(specimen.text, start.size, start.size + planted.size)
}
