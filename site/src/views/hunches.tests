import test_tabs { css }
import ../helpers { arrows, open_deal, play_round }

with test_tabs

// The chances come from a separate program, which tried every suspected list on deal 7.
test "the hunches follow the glamour" {
  tab = open_deal(7)
  expect arrows(tab, "wish") == ["You → Mei"]
  expect arrows(tab, "hunch")
    == ["Bram → Bram", "Isolde → Mei", "Kofi → Mei", "Mei → You", "Tamsin → You"]
  expect tab.texts(css(".likelihood")) == ["40%", "27%", "27%", "25%", "25%"]
  tab.click("Herb")
  expect arrows(tab, "hunch")
    == ["Bram → You", "Isolde → You", "Kofi → You", "Mei → You", "Tamsin → You"]
  expect tab.texts(css(".likelihood")) == ["43%", "65%", "65%", "43%", "65%"]
}

test "the odds under the cards are exact" {
  (is_groomed, exact) = each((false, [45, 16, 0, 7, 0, 32]), (true, [48, 52, 0, 0, 0, 0]))
  tab = open_deal(7)
  play_round(tab)
  if is_groomed { tab.click("Fire") }
  shown = tab.texts(css(".odds")).filter_map(text => text.cut('%').0.to_int())
  expect shown == exact
}

test "an animal that the player goes on to win wasn't given no chance" {
  tab = open_deal(13596)
  play_round(tab)
  chances = Map.of(
    tab.texts(css(".hand .card-name")),
    name => (name, tab.texts(css(".choice:has([aria-label^={name}]) .odds"))),
  )
  tab.click("Ring the bell")
  tab.click("Skip to the end")
  expect chances.get(tab.texts(css(".prize .card-name"))[0]) == ["1% chance"]
}
