import test_tabs { BrowserTab, css, wait }
import ../helpers { open_game, play_round, saved_in }
import ../rules/session { Session }

with test_tabs

// In deal 7, the player needs Fire, Moon and Storm, in that order.
test "the hand starts in order of points, and dims what's ranked below your own" {
  tab = open_game(Session { number: 7 })
  expect tab.texts(css(".hand .card-name"))
    == ["Cinder", "Tango", "Drizzle", "Echo", "Shanty", "Bubble"]
  expect tab.texts(css(".worth")) == ["+7", "+3", "+2", "+1", "+0", "+0"]
  expect tab.texts(css(".owner")) == ["Mei's", "Isolde's", "Yours", "Kofi's", "Bram's", "Tamsin's"]
  expect tab.texts(css(".unwanted .card-name")) == ["Echo", "Shanty", "Bubble"]
}

test "an animal's points include the seal that it would earn" {
  tab = open_game(Session { number: 7 }, has_sound: true)
  play_round(tab)
  expect tab.texts(css(".hand .card-name"))[..3] == ["Flint", "Pepper", "Rumble"]
  expect tab.texts(css(".worth"))[..3] == ["+8", "+6", "+5"]
}

test "the ranking that's dragged into place is the one that's played" {
  tab = open_game(Session { number: 7 }, has_sound: true)
  tab.drag(css(".hand li:nth-child(3)"), css(".hand li:nth-child(1)"))
  wait(1s)
  tab.reload()
  expect tab.texts(css(".owner"))[..3] == ["Yours", "Mei's", "Isolde's"]
  play_round(tab)
  expect tab.name_of(css(".parchment .figurine")).starts_with("Drizzle")
}

test "the keys move a card, and sorting puts it back" {
  tab = open_game(Session { number: 7 })
  expect tab.is_disabled("Sort by points")
  tab.focus(css(".hand li:nth-child(2) button"))
  for key in ["space", "left", "space"] { tab.press(key) }
  expect tab.texts(css(".worth"))[..2] == ["+3", "+7"]
  tab.click("Sort by points")
  expect tab.texts(css(".worth"))[..2] == ["+7", "+3"]
}

test "the bell doesn't give the player an animal that they've moved their own in front of" {
  tab = open_game(Session { number: 7 }, has_sound: true)
  tab.focus("Move Drizzle")
  for key in ["space", "left", "left"] { tab.press(key) }
  tab.click("Ring the bell")
  tab.reload()
  expect tab.is_visible("Drizzle stays with you")
}

// A card that's being moved keeps its place in the document, so this goes by where each is drawn.
fn left_to_right(tab: BrowserTab) -> List<Text> {
  tab.texts(css(".hand .card-name"))
    .sorted_by(name => tab.bounding_box(css(".hand .card-name", text: name)).x)
}

test "however a card is moved, the bell plays the order that's on the screen" {
  set_time_limit(2m)
  (is_by_keys, is_put_down, is_by_finger) =
    (each(true, false), each(true, false), each(true, false))
  tab = open_game(Session { number: 58 })
  handle = css(".hand li:nth-child(6) button")
  if is_by_keys { tab.press_in(handle, "space") } else { tab.click(handle) }
  for key in ["left", "left"] { tab.press(key) }
  if is_put_down { tab.press("space") }

  wait(0.5s)
  shown = left_to_right(tab)
  if is_by_finger { tab.tap("Ring the bell") } else { tab.click("Ring the bell") }

  expect saved_in(tab)
      .game().rounds
      .map(round => round.ranking.order.map(seat => round.show[seat].name))
    == [shown]
}
