import test_tabs { css }
import ../helpers { labels, open_game, play_round }
import ../rules/session { Session }

test "the list fills up as animals come home" with test_tabs {
  tab = open_game(Session { number: 7 }, has_sound: true)
  expect labels(tab, ".line", " .progress") == ["0 of 5 Fire", "0 of 4 Moon", "0 of 3 Storm"]
  expect tab.texts(css(".parchment strong")) == ["0", "0", "0", "0"]

  for _ in 0..3 { play_round(tab) }
  expect tab.is_visible("Round 4 of 5")
  expect labels(tab, ".parchment .figurine", "") == [
    "Cinder the cat: 2 Fire, 1 Storm",
    "Neap the owl: 2 Tide, 1 Moon",
    "Flicker the owl: 2 Storm, 1 Moon",
  ]
  expect labels(tab, ".line", " .progress") == ["2 of 5 Fire", "2 of 4 Moon", "3 of 3 Storm"]
  expect tab.count(css(".parchment .star.solid")) == 7 and tab.count(css(".seal.earned")) == 1
  expect tab.texts(css(".parchment strong")) == ["6", "4", "6", "16"]
}

test "the list marks the player's rumor, at Master alone" with test_tabs {
  marked = css(".line:has(.rumor) h3")
  expect open_game(Session { number: 10, level: :master }).texts(marked) == ["Song"]
  expect open_game(Session { number: 10 }).count(marked) == 0
}
