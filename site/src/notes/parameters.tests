import ./helpers { first_body, titles }

test "a repeated parameter's values are listed in the order written" {
  link = "https://a.example?id=9&x=0&%69d=1&id&id=9"
  expect titles(link) == ["A parameter is repeated"]
  expect first_body(link)
    .starts_with("`id` is given 4 times, in this order: `9`, `1`, no value and `9`.")
  expect repeat_notes(Specimen(link))[0].places == [2, 4, 5, 6]
}

test "names in another case or another part aren't repeats" {
  expect repeat_notes(Specimen("https://a.example/id/id?id=1&ID=2&&#id=3")).is_empty()
}

test "an ampersand from HTML is pointed out" {
  expect first_body("https://a.example?a=1&amp;b=2").ends_with("called `amp;b`.")
}

test "a name is a repeat though a line break falls inside it" {
  expect titles("https://a.example?next=1&ne\nxt=2").has("A parameter is repeated")
}
