import test_tabs { BrowserTab, css, open_tab }

pub const field = "Paste a web address"

pub fn piece(text: Str) -> Text { css(".piece", text: text) }

pub fn open_with(text: Str) -> BrowserTab {
  tab = open_tab("/")
  tab.type(field, text)
  tab
}
