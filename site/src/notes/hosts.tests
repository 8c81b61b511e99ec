import ./helpers { first_body, titles }

test "an international name is given in both spellings, whichever was pasted" {
  link = "https://{each("München", "xn--mnchen-3ya")}.example"
  expect titles(link) == ["This is an international host name"]
  expect first_body(link)
    == "`münchen.example` has Latin `ü` (U+00FC). Browsers look such a name up "
      + "in an ASCII spelling called Punycode, which here is `xn--mnchen-3ya.example`."
}

test "honest names in other scripts get no warning" {
  expect titles("https://{each("пример.рус", "日本語のweb.jp", "ελλάδα.gr")}")
    == ["This is an international host name"]
}

test "look-alike letters are named" {
  link = "https://p\u{430}yp\u{430}l.com"
  expect titles(link) == ["These letters only look Latin!"]
  expect first_body(link).contains("has Cyrillic `\u{430}` (U+0430). ")
  expect first_body("https://xn--80ak6aa92e.com").ends_with("different name from `apple.com`.")
  expect titles("https://ba\u{43f}k.example") == ["This host name mixes alphabets!"]
}

test "a familiar name at the start of another is called out" {
  expect first_body("https://www.bank.com.a.example")
    .contains("`www.bank.com`, but those are only labels under `a.example`")
  expect titles("https://{each("www.bank.com.au", "WWW.BANK.COM.", "localhost")}").is_empty()
}

test "disguised spellings are undone" {
  expect first_body("https://%61\u{200b}.example")
    .ends_with("`%61‹U+200B›.example` means `a.example`.")
  expect first_body("http://0x7f.1")
    == "Browsers read `0x7f.1` as `127.0.0.1`. It leads back to the computer that opens the link."
  expect first_body("http://192.168.0.1").starts_with("It leads into the private network")
  expect titles("http://{each("8.8.8.8", "[::1]")}") == ["The host is an IP address"]
}

test "a number is surely an IP address only where a browser reads the host" {
  expect titles("{each("http", "ftp")}://2130706433") == ["This is an IP address in disguise!"]
  expect titles("smb://2130706433") == ["This may be an IP address in disguise!"]
  expect first_body("smb://2130706433").starts_with("Some apps read `2130706433` as `127.0.0.1`.")
}
