// Which layers the page takes for addresses, and which for text.
import test_tabs { css }
import ../helpers { open_with, piece }

with test_tabs

test "text in front of a nested link isn't named as a host" {
  (outer, holder) = each(
    (
      "intent://scan/",
      "#Intent;scheme=app;package=com.bank.app;S.browser_fallback_url=https%3A%2F%2Fevil.example%2F;end",
    ),
    ("https://t.example/", "?v=1.2;next=https%3A%2F%2Fevil.example%2F"),
    ("https://t.example/", "?v=1.2;a=b%2Fc"),
    ("https://t.example/", "?v=news.letter_https%3A%2F%2Fevil.example"),
  )

  tab = open_with(outer + holder)
  expect tab.count(css(".inviting")) == 0
  tab.click(piece(holder))
  expect tab.texts(css(".layers dd")).last() == holder.cut('=').1?.percent_decode()
  expect tab.count(css(".peeled .part-host, .followed, .found, .remark")) == 0
}

test "text with punctuation for a host isn't taken for an address that's in doubt" {
  (before, holder, after) = each(
    ("https://t.example/", "?v=1.2;a=b%2Fc@d", ""),
    ("https://t.example/", "?www.a;b%2Ec", "&@d.example"),
    ("https://t.example", "/1.2;a=b%2Fc", "/.."),
  )

  tab = open_with(before + holder + after)
  expect tab.count(css(".inviting")) == 0
  tab.click(piece(holder))
  expect tab.count(css(".peeled")) == 1 and tab.count(css(".remark")) == 0
  expect tab.has_text(css(".overview"), "None were spotted")
}

test "a nested address with no scheme still opens if its host is only a name" {
  (value, host) = each(
    ("b.example%3A8080%2Fx", "b.example"),
    ("b.example%2Fr%3Fu%3Dhttps%3A%2F%2Fc.example", "b.example"),
    ("b%C3%BCcher.example%2Fx", "xn--bcher-kva.example"),
  )

  tab = open_with("https://t.example/?u={value}")
  tab.click(css(".inviting"))
  expect tab.texts(css(".followed code")) == [host]
}
