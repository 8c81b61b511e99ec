import ./pieces { parameters }

fn risks(query: Str, at_end: Risk = :absent) -> List<Risk> {
  with_overruns(parameters(:query, query), at_end).map(piece => piece.overrun)
}

test "an at sign is a risk to the pieces before it, as far back as a host section could reach" {
  expect risks("?a&b&c@d&e") == [:serious, :serious, :absent, :absent]
  expect risks("?a&b{each("/", "?")}&c@d") == [:absent, :serious, :absent]
  expect risks("?a&b/@c") == [:absent, :absent]
  expect risks(each("?a&b@c/", `?a&b\@c`)) == [:serious, :absent]
}

test "the risk is slight only from one named parameter to the value of another" {
  expect risks("?a=1&b=@") == [:slight, :absent]
  expect risks(each("?a&b=@", "?a=1&b@", "?a=1&b@=2")) == [:serious, :absent]
  expect risks("?a=1&b=@&c@") == [:serious, :serious, :absent]
}

test "an at sign counts however often it's encoded" {
  expect risks("?a&{each("%40", "%2540", "%%34%30", "%{"25".repeat(20)}40")}")[0] == :serious
  expect risks("?a&%2541%")[0] == :absent
}

test "the risk at the end of an address reaches back into it" {
  risk = each(Risk.slight, Risk.serious)
  expect risks("?a&b/&c=1&d", at_end: risk) == [:absent, risk, risk, risk]
}
