test "escapes, foreign letters and invisible characters are picked out" {
  expect runs_of("a%3A%2f%zéü\u{202e}\u{200b} %4").map(run => "{run.style.name} {run.text}") == [
    "plain a",
    "escape %3A%2f",
    "plain %z",
    "foreign éü",
    "invisible \u{202e}",
    "invisible \u{200b}",
    "plain  %4",
  ]
}

test "invisible characters get signs" {
  expect made_visible("a\n\t\r é\u{202e}\u{a0}") == "a↵⇥‹U+000D› é‹U+202E›‹U+00A0›"
}
