test "known labels are encoded and decoded" {
  (label, encoded) = each(
    ("münchen", "mnchen-3ya"),
    ("аррӏе", "80ak6aa92e"),
    ("💩", "ls8h"),
    ("他们为什么不说中文", "ihqwcrb4cv8a8dqg056pqjye"),
    ("3年b組金八先生", "3b-ww4c5e180e575a65lsy2b"),
  )

  expect encode(label) == encoded
  expect decode(encoded) == label
}

test "what isn't Punycode is refused" {
  expect decode(each("mnchen-3y", "a-!", "ü-a", "-a", "99999999999999999999a")) is none
}

test "a label reads back as it was" (label: Text) { expect decode(encode(label)) == label }

test "a very long label reads back too" {
  label = "a".repeat(2000) + "\u{10ffff}"
  expect decode(encode(label)) == label
}
