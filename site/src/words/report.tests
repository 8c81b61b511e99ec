import ../rules/samples { Scrap, text_of }

test "any text can be peeled and written up, with no invisible character left" (
  scraps: List<Scrap>,
  tail: Text,
) {
  var dissection = Dissection(each("", "https://", "https://a.example?u=") + text_of(scraps) + tail)
  for place in 0..dissection.pasted.pieces.size { _ = dissection.peel([place]) }
  expect report_on(dissection).char_list().all(c => c == '\n' or not c.is_unsafe_to_print())
}

test "whatever is planted before the at sign, the report names the host after it" (
  scraps: List<Scrap>,
) {
  // These four would end the host section, so that the at sign wasn't in it.
  planted =
    Text.from_chars(text_of(scraps).char_list().filter(c => c is not ('/' | '\\' | '?' | '#')))
  expect report_on(Dissection("https://{planted}@real.example/"))
    .starts_with("A click would first contact `real.example`.")
}

test "an address with two readings stays in the report once it's peeled" {
  var dissection = Dissection("https://a.example?u=//b.example#//bank.example%2F@c.example/%2541")
  expect dissection.peel([3])
  expect report_on(dissection).ends_with(
    "Nested addresses: 1 address can be read in two ways and can’t be trusted, in the fragment. "
      + "1 address is still wrapped up, in the parameter `u`."
  )
}
