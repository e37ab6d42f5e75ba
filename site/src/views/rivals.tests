import test_tabs { BrowserTab, css }
import ../helpers { open_deal }

fn row(tab: BrowserTab, number: Int) -> Text {
  tab.texts(css(".notebook .chance")).chunks(6).list()[number].join(" ")
}

// The chances come from a separate program, which tried all 120 lists on deal 7.
test "the notebook learns from a round once it has been shown" with test_tabs {
  tab = open_deal(7)
  expect tab.texts(css(".rival")) == ["Bram", "Isolde", "Kofi", "Mei", "Tamsin"]
  expect row(tab, 0) == "40% yes 40% 40% 40% 40%"
  tab.click("Ring the bell")
  expect row(tab, 0) == "40% yes 40% 40% 40% 40%" and tab.count(css(".rival .figurine")) == 0

  tab.click("Skip to the end")
  expect row(tab, 0) == "yes yes no no no yes"
  expect row(tab, 3) == "no 33% 67% yes no yes"
  expect row(tab, 4) == "13% 33% yes 40% yes 13%"
  expect tab.texts(css(".rival:has([aria-label^=Drizzle])")) == ["Tamsin"]
}
