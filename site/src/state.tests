import json
import test_tabs { css, open_blank_tab, open_tab, wait }
import ./helpers { is_holding, load, open_game, play_round, saved_in }
import ./rules/seats { all_seats }
import ./rules/session { Plan }

with test_tabs

test "two tabs play one game" {
  first = open_game(Session { number: 7 }, has_sound: true)
  second = open_tab("/")
  first.click("Fire")
  second.click("Ring the bell")
  expect first.is_visible("Cinder is yours!")

  // The second tab is still playing the swap back when the first moves on.
  first.click("Next round")
  wait(2s)
  for tab in [first, second] {
    expect is_holding(tab, "You", "Neap") and tab.texts(css(".total strong")) == ["7"]
  }
}

test "two tabs share Master's three glamours" {
  set_time_limit(2m)
  fire = Plan { glamour: :fire }
  first = open_game(Session { number: 7, level: :master, played: [fire, fire] })
  second = open_tab("/")
  first.click("Fire")
  play_round(second)
  for tab in [first, second] {
    expect tab.is_disabled("Fire") and tab.texts(css(".allowance")) == ["No glamours left."]
  }
}

test "a tab that has missed another's bell doesn't play a second round" {
  tab = open_game(Session { number: 7 }, has_sound: true)
  elsewhere = each(`{"number":7,"played":[{}],"is_reviewing":true}`, `{"number":7,"played":[{}]}`)
  tab.store(:local, "session", elsewhere, is_heard: false)
  tab.click("Ring the bell")
  wait(30s)
  expect tab.count(css(".parchment .figurine")) == 1
}

test "a tab that rings a round which another has just rung plays it back" {
  elsewhere = `{"number":7,"played":[{}],"is_reviewing":true}`
  tab = open_game(Session { number: 7 })
  tab.store(:local, "session", elsewhere, is_heard: false)
  tab.click("Ring the bell")
  expect tab.is_visible("Skip to the end") and not tab.is_visible("Cinder is yours!")
  wait(30s)
  expect tab.is_visible("Cinder is yours!") and tab.stored(:local, "session") == elsewhere
}

test "a tab that's left on old scores doesn't erase the game that another has begun" {
  tab = open_game(Session { number: 7, played: List.filled(5, Plan {}) })
  tab.store(:local, "session", `{"number":11,"played":[{},{},{}]}`, is_heard: false)
  tab.click("Retry this deal")
  tab.reload()
  expect tab.texts(css(".rounds")) == ["Round 4 of 5"]
}

test "no button on any screen changes a saved game that its tab hasn't shown" {
  set_time_limit(2m)
  shown = each(
    Session { number: 7, played: [Plan {}], plan: Plan { ranking: Ranking { order: all_seats } } },
    Session { number: 7, played: [Plan {}], is_reviewing: true },
    Session { number: 7, played: List.filled(5, Plan {}) },
  )
  newer = json.encode(Session {
    number: 11,
    played: List.filled(3, Plan {}),
    plan: Plan { ranking: Ranking { order: all_seats } },
    is_reviewing: shown.is_reviewing,
  })

  tab = open_game(shown)
  for label in tab.texts(css("button")).filter(text => not text.is_empty()) {
    tab.store(:local, "session", json.encode(shown))
    tab.store(:local, "session", newer, is_heard: false)
    tab.click(css("button", text: label))
    if tab.count(css("dialog")) > 0 { tab.click(css("dialog .gilded")) }
    expect (label, tab.stored(:local, "session")) == (label, some(newer))
  }
}

test "a damaged save gives a fresh game" {
  tab = open_blank_tab()
  load(tab, `{"number":0}`)
  tab.click("To the circle")
  play_round(tab)
  expect tab.is_visible("Round 2 of 5")
}

test "the game goes on when it can't be saved" {
  tab = open_game(Session { number: 7 }, has_sound: true)
  tab.set_storage_full(true)
  for _ in 0..2 { play_round(tab) }
  expect tab.is_visible("Round 3 of 5")
  tab.click("New game")
  tab.click("Deal")
  expect tab.is_visible("Round 1 of 5")
}

test "no run of random presses breaks the page" {
  set_time_limit(5m)
  open_game(Session { number: each(3, 7) }, has_sound: true).run_random_steps(60)
}

test "no run of random presses plays a fourth glamour at Master" {
  set_time_limit(5m)
  fire = Plan { glamour: :fire }
  tab = open_game(Session { number: 7, level: :master, played: [fire, fire], plan: fire })
  tab.run_random_steps(60)
  kept = saved_in(tab)
  expect kept.level == :novice
    or (kept.played + [kept.plan]).count(plan => plan.glamour is not none) <= 3
}
