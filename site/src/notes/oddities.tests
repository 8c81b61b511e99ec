import ./helpers { first_body, titles }

test "a line break is explained, unless it's only at the end" {
  expect titles("https://a.exa\r\nmple/") == ["There are line breaks or tabs in it"]
  expect titles("https://a.example/\n").is_empty()
}

test "an invisible character gets a warning" {
  expect titles("https://a.example/\u{202e}fdp.exe") == ["Some characters are invisible!"]
}

test "too few slashes may make a link relative" {
  expect first_body("https:/a.example").ends_with("a path within that page’s site.")
  expect first_body(`https:\\a.example`).ends_with("before the host.")
}

test "a defanged link's host is restored" {
  link = each("hXXps://bank.example@a[.]example/b", "a[.]example", `hxxp://a.example\@b.example`)
  expect defanged_note(Specimen(link)) is some(note)
    and note.body.ends_with("{quote("a.example")}.")
}

test "a defanged link is restored under its own scheme" {
  expect defanged_note(Specimen(`ssh://bank.example\@a[.]example`)) is some(note)
    and note.body.ends_with("{quote("a.example")}.")
}

test "a defanged name isn't an address, but its note is still pinned to it" {
  expect defanged_note(Specimen("a[.]example/b")) is some(note) and note.places == [0]
}
