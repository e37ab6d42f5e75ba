import test_tabs { BrowserTab, css, open_blank_tab }

pub fn open_deal(number: Int) -> BrowserTab {
  tab = open_blank_tab()
  tab.store(:local, "session", "\{\"number\":{number}}")
  tab.visit("/")
  tab
}

pub fn is_holding(tab: BrowserTab, holder: Str, animal: Str) -> Bool {
  tab.count(css(".held[aria-label^='{holder}, with {animal} the']")) == 1
}
