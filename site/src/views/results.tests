import test_tabs { css }
import ../helpers { labels, open_game, play_round, saved_in }
import ../rules/level { Level }
import ../rules/session { Plan, Session }

with test_tabs

// These scores come from a separate program that played deal 7.
test "the register shows every list and score, and a tie shares a place" {
  set_time_limit(2m)
  tab = open_game(Session { number: 7 }, has_sound: true)
  for _ in 0..5 { play_round(tab) }
  expect tab.is_visible("Tamsin wins the day")
    and tab.is_visible("Your household comes second, with 30 points.")
  expect tab.texts(css(".fan .card-name")) == ["Cinder", "Neap", "Flicker", "Nettle", "Wick"]
  expect tab.texts(css(".entrant"))
    == ["1. Tamsin", "2. You", "2. Kofi", "4. Isolde", "5. Mei", "6. Bram"]
  expect tab.texts(css(".score")) == ["31", "30", "30", "29", "28", "26"]
  expect labels(tab, "tr:has([aria-label^=Drizzle]) .progress", "")
    == ["5 of 5 Herb", "4 of 4 Moon", "2 of 3 Storm"]
}

test "three can share the day" {
  set_time_limit(2m)
  tab = open_game(Session { number: 25 })
  for _ in 0..5 { play_round(tab) }
  expect tab.is_visible("You, Isolde and Kofi share the day")
  expect tab.is_visible("Your household comes first, with 30 points.")
  expect tab.texts(css(".entrant"))
    == ["1. You", "1. Isolde", "1. Kofi", "4. Bram", "4. Mei", "6. Tamsin"]
  expect tab.texts(css(".score")) == ["30", "30", "30", "29", "29", "26"]
}

test "a retry has the same cards, and one glamour can win it" {
  set_time_limit(2m)
  tab = open_game(Session { number: 7 }, has_sound: true)
  first_cards = tab.texts(css(".held"))
  for _ in 0..5 { play_round(tab) }
  tab.click("Retry this deal")
  expect tab.is_visible("Round 1 of 5") and tab.texts(css(".held")) == first_cards
  for round in 1..=5 {
    if round == 2 { tab.click("Fire") }
    play_round(tab)
  }

  expect tab.is_visible("You and Kofi share the day")
  tab.click("Deal again")
  expect tab.is_visible("Round 1 of 5") and tab.texts(css(".held")) != first_cards
}

test "the last screen shows the deal and the level, and both of its buttons keep the level" {
  (level, told) = each((Level.novice, "deal 58 at Novice"), (Level.master, "deal 58 at Master"))
  (button, is_same_deal) = each(("Retry this deal", true), ("Deal again", false))
  tab = open_game(Session { number: 58, level, played: List.filled(5, Plan {}) })
  expect tab.texts(css(".deal strong")) == [told]
  tab.click(button)
  expect saved_in(tab).level == level and (saved_in(tab).number == 58) == is_same_deal
}
