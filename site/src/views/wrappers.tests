import test_tabs { css }
import ../helpers { open_with, piece }

with test_tabs

test "the plate and the report name what came off, and nothing for an address that's only opened" {
  set_time_limit(120s)
  tab = open_with("https://a.example?u=%252F%252Fb.example&v=//c.example")
  tab.click(piece("?u=%252F%252Fb.example"))
  expect tab.texts(css(".kinds")) == ["percent encoding"]
  tab.click("Peel another layer")
  tab.click(piece("&v=//c.example"))
  expect tab.texts(css(".kinds")) == ["percent encoding, then percent encoding"]
  tab.click("Copy a report")
  expect tab.copied() is some(report)
    and report.contains("`b.example`.\n  - Peeled off: percent encoding, then percent encoding.\n")
    and report.contains("`c.example`.\n\n")
}
