import test_tabs { BrowserTab, css, open_tab }

pub const field = "Paste a web address"

pub fn piece(text: Str) -> Text { css(".piece", text: text) }

pub fn open_with(text: Str) -> BrowserTab {
  tab = open_tab("/")
  tab.type(field, text)
  tab
}

pub const safelink = "https://nam02.safelinks.protection.outlook.com/?url="
  + "https%3A%2F%2Furldefense.proofpoint.com%2Fv2%2Furl%3Fu%3D"
  + "https-3A__t.example_c_aHR0cHM6Ly9iLmV4YW1wbGUv%26d%3DDw"
