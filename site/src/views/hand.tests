import test_tabs { css, wait }
import ../helpers { open_game, play_round }
import ../rules/session { Session }

with test_tabs

// In deal 7, the player needs Fire, Moon and Storm, in that order.
test "the hand starts in order of points, and dims what's ranked below your own" {
  tab = open_game(Session { number: 7 })
  expect tab.texts(css(".hand .card-name"))
    == ["Cinder", "Tango", "Drizzle", "Echo", "Shanty", "Bubble"]
  expect tab.texts(css(".worth")) == ["+7", "+3", "+2", "+1", "+0", "+0"]
  expect tab.texts(css(".owner")) == ["Mei's", "Isolde's", "Yours", "Kofi's", "Bram's", "Tamsin's"]
  expect tab.texts(css(".unwanted .card-name")) == ["Echo", "Shanty", "Bubble"]
}

test "an animal's points include the seal that it would earn" {
  tab = open_game(Session { number: 7 }, has_sound: true)
  play_round(tab)
  expect tab.texts(css(".hand .card-name"))[..3] == ["Flint", "Pepper", "Rumble"]
  expect tab.texts(css(".worth"))[..3] == ["+8", "+6", "+5"]
}

test "the ranking that's dragged into place is the one that's played" {
  tab = open_game(Session { number: 7 }, has_sound: true)
  tab.drag(css(".hand li:nth-child(3)"), css(".hand li:nth-child(1)"))
  wait(1s)
  tab.reload()
  expect tab.texts(css(".owner"))[..3] == ["Yours", "Mei's", "Isolde's"]
  play_round(tab)
  expect tab.name_of(css(".parchment .figurine")).starts_with("Drizzle")
}

test "the keys move a card, and sorting puts it back" {
  tab = open_game(Session { number: 7 })
  expect tab.is_disabled("Sort by points")
  tab.focus(css(".hand li:nth-child(2) button"))
  for key in ["space", "left", "space"] { tab.press(key) }
  expect tab.texts(css(".worth"))[..2] == ["+3", "+7"]
  tab.click("Sort by points")
  expect tab.texts(css(".worth"))[..2] == ["+7", "+3"]
}
