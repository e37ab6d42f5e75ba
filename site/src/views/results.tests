import test_tabs { css }
import ../helpers { labels, open_deal, play_round }

with test_tabs

// These scores come from a separate program that played deal 7.
test "the register shows every list and score, and a tie shares a place" {
  set_time_limit(2m)
  tab = open_deal(7)
  for _ in 0..5 { play_round(tab) }
  expect tab.is_visible("Tamsin wins the day")
    and tab.is_visible("Your household comes second, with 30 points.")
  expect tab.texts(css(".fan .card-name")) == ["Cinder", "Neap", "Flicker", "Nettle", "Wick"]
  expect tab.texts(css(".entrant"))
    == ["1. Tamsin", "2. You", "2. Kofi", "4. Isolde", "5. Mei", "6. Bram"]
  expect tab.texts(css(".score")) == ["31", "30", "30", "29", "28", "26"]
  expect labels(tab, "tr:has([aria-label^=Drizzle]) .progress", "")
    == ["5 of 5 Herb", "4 of 4 Moon", "2 of 3 Storm"]
}

test "a retry has the same cards, and one glamour can win it" {
  set_time_limit(2m)
  tab = open_deal(7)
  first_cards = tab.texts(css(".held"))
  for _ in 0..5 { play_round(tab) }
  tab.click("Retry this deal")
  expect tab.is_visible("Round 1 of 5") and tab.texts(css(".held")) == first_cards
  for round in 1..=5 {
    if round == 2 { tab.click("Fire") }
    play_round(tab)
  }

  expect tab.is_visible("You and Kofi share the day")
  tab.click("Deal again")
  expect tab.is_visible("Round 1 of 5") and tab.texts(css(".held")) != first_cards
}
