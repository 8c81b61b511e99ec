import ./helpers { first_body, titles }

test "dot segments are worked out as a browser would" {
  (written, asked_for) = each(
    ("/a/./b/../c", "/a/c"),
    ("/a/b/%2E%2e/.%2e/c", "/c"),
    ("/../../a", "/a"),
    ("/a/b/..", "/a/"),
    ("/a//../b", "/a/b"),
    (`/a/..\b`, "/b"),
  )

  expect first_body("https://a.example{written}").ends_with("asks for is `{asked_for}`.")
}

test "a relative path can't be worked out" {
  expect first_body("../a").ends_with("depends on the page that the link is on.")
}

test "other dots get no note" {
  expect titles("https://a.example{each("/.well-known", "/...", "/..%2Fa", "/%252e", "?a=/../b")}")
    .is_empty()
  expect titles("data:,/../").is_empty()
}
