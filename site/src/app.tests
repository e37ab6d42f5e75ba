import test_tabs { css, open_tab, wait }
import ./helpers { is_holding, open_deal, play_round }

with test_tabs

test "everyone is dealt a card, which shows its stars" {
  tab = open_deal(7)
  expect tab.count(css(".held")) == 6
  expect is_holding(tab, "You", "Drizzle") and is_holding(tab, "Tamsin", "Bubble")
  drizzle = "[aria-label='You, with Drizzle the toad: 2 Storm, 1 Tide']"
  expect tab.count(css("{drizzle} .star.talent-storm")) == 2
  expect tab.count(css("{drizzle} .star.talent-tide")) == 1
}

test "reloading doesn't deal again" {
  tab = open_tab("/")
  tab.click("To the circle")
  mine = tab.name_of(css(".held[aria-label^=You]"))
  tab.reload()
  expect tab.name_of(css(".held[aria-label^=You]")) == mine
}

test "every screen fits a phone, and the bell brings the circle into view" {
  set_time_limit(2m)
  tab = open_deal(7)
  tab.resize(360, 700)
  for _ in 0..5 {
    expect not tab.overflows_horizontally(css("html"))
    tab.click("Ring the bell")
    wait(1s)
    expect tab.bounding_box(css(".circle")).y >= 0.0
    tab.click("Skip to the end")
    expect not tab.overflows_horizontally(css("html"))
    tab.click(css(".outcome .gilded"))
  }

  expect not tab.overflows_horizontally(css("html"))
}
