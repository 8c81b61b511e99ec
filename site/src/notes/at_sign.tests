import ./helpers { first_body, titles }

test "a site's name before the at sign is called out, however it's disguised" {
  user =
    each("bank.example", "bank.example:443", "bank%2Eexample", "a@bank.example", "bank\u{2024}com")
  expect titles("https://{user}@a.example") == ["The name before the @ is not the host!"]
  expect first_body("https://{user}@a.example").ends_with("The host is `a.example`.")
}

test "any other user name is explained" {
  expect titles("https://paypal@a.example") == ["A user name comes before the host!"]
  expect titles("ssh://git@a.example") == ["A user name comes before the host"]
  expect first_body("https://ann:pw@a.example").contains("If the password is real")
}

test "an at sign just after the host section is called out" {
  link = "https://a.example{each(`\`, "?", "#")}@bank.example"
  expect titles(link)[0] == "This @ comes too late to count!"
  expect first_body(link).contains("contacts `a.example` and not `bank.example`")
}

test "ordinary at signs get no note" {
  expect titles("https://a.example{each("", "/@ann.lee", "?to=ann@b.example")}").is_empty()
}
