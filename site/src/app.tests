import test_tabs { css, open_tab }
import ./helpers { is_holding, open_deal }

with test_tabs

test "everyone is dealt a card, which shows its stars" {
  tab = open_deal(7)
  expect tab.count(css(".held")) == 6
  expect is_holding(tab, "You", "Drizzle") and is_holding(tab, "Tamsin", "Bubble")
  drizzle = "[aria-label='You, with Drizzle the toad: 2 Storm, 1 Tide']"
  expect tab.count(css("{drizzle} .star.talent-storm")) == 2
  expect tab.count(css("{drizzle} .star.talent-tide")) == 1
}

test "reloading doesn't deal again" {
  tab = open_tab("/")
  tab.click("To the circle")
  mine = tab.name_of(css(".held[aria-label^=You]"))
  tab.reload()
  expect tab.name_of(css(".held[aria-label^=You]")) == mine
}
