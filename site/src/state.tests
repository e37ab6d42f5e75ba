// The save, and that no reload, old or damaged text, or run of presses spoils it.
import test_tabs { css, open_blank_tab, open_tab }
import ./helpers { load, open_game, play_round, saved_in }
import ./rules/session { Plan }

with test_tabs

test "reloading doesn't deal again" {
  tab = open_tab("/")
  tab.click("To the circle")
  mine = tab.name_of(css(".held[aria-label^=You]"))
  tab.reload()
  expect tab.name_of(css(".held[aria-label^=You]")) == mine
}

// The page wrote this save, and gave these scores, before it had levels.
test "an old save with a glamour in all five rounds opens as the same game" {
  tab = open_blank_tab()
  load(
    tab,
    `{"number":7,"played":[{"brushed":0,"glamour":"fire"},{"brushed":2,"glamour":"herb"},{"brushed":3,"glamour":"tide","ranking":{"order":[5,4,3,2,1,0]}},{"brushed":0,"glamour":"moon"},{"brushed":5,"glamour":"song"}],"plan":{"brushed":0},"is_reviewing":false}`,
  )
  expect tab.texts(css(".deal strong")) == ["deal 7 at Novice"]
  expect tab.texts(css(".fan .card-name")) == ["Cinder", "Neap", "Lullaby", "Squall", "Wick"]
  expect tab.texts(css(".entrant"))
    == ["1. Mei", "2. Isolde", "3. Kofi", "4. Bram", "4. Tamsin", "6. You"]
  expect tab.texts(css(".score")) == ["35", "30", "29", "26", "26", "20"]
}

test "a damaged save gives a fresh game" {
  tab = open_blank_tab()
  load(tab, `{"number":0}`)
  tab.click("To the circle")
  play_round(tab)
  expect tab.is_visible("Round 2 of 5")
}

test "the game goes on when it can't be saved" {
  tab = open_game(Session { number: 7 }, has_sound: true)
  tab.set_storage_full(true)
  for _ in 0..2 { play_round(tab) }
  expect tab.is_visible("Round 3 of 5")
  tab.click("New game")
  tab.click("Deal")
  expect tab.is_visible("Round 1 of 5")
}

test "no run of random presses breaks the page" {
  set_time_limit(5m)
  open_game(Session { number: each(3, 7) }, has_sound: true).run_random_steps(60)
}

test "no run of random presses plays a fourth glamour at Master" {
  set_time_limit(5m)
  fire = Plan { glamour: :fire }
  tab = open_game(Session { number: 7, level: :master, played: [fire, fire], plan: fire })
  tab.run_random_steps(60)
  kept = saved_in(tab)
  expect kept.level == :novice
    or (kept.played + [kept.plan]).count(plan => plan.glamour is not none) <= 3
}
