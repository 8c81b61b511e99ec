import ./address { split }

// Writes a star for each byte that's removed.
fn starred(text: Str) -> Text {
  var bytes = without_breaks(text).into_bytes()
  for at, is_removed in removed_by_path(split(text)) {
    if is_removed { bytes[at] = '*' }
  }

  bytes.utf8_lossy()
}

test "a dot segment is removed, and two dots take the nearest segment that's left" {
  expect starred("https://é.example:1/a/b/./../c?d/..") == "https://é.example:1/a*******/c?d/.."
  expect starred(" <ht\ntps://h/../a//%2\nE./b>") == " <https://h***/a******/b>"
  expect starred("../a/b/..") == "**/a*****"
}

test "dots count only where a browser cuts a segment" {
  expect starred(`https://h/a\..\b`) == `https://h*****\b`
  expect starred(`app://h/a/b/..\.\c\..`) == `app://h/a*******\c\..`
  text = each(`app://h/a\..\b`, "data:a/..", "https://h/a/..%2F", "https://h/a/%252e%252e", "")
  expect starred(text) == text
}
