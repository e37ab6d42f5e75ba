// Several tabs on one game, and what a press does in a tab that has fallen behind.
import json
import random
import test_tabs { css, open_tab, wait }
import ./gestures { Way, carry, has_lifted_card }
import ./helpers { is_holding, open_game, play_round, saved_in, score_and_place }
import ./rules/model { random_plan }
import ./rules/ranking { Ranking }
import ./rules/seats { all_seats }
import ./rules/session { Plan, Session }

with test_tabs

test "two tabs play one game" {
  first = open_game(Session { number: 7 }, has_sound: true)
  second = open_tab("/")
  first.click("Fire")
  second.click("Ring the bell")
  expect first.is_visible("Cinder is yours!")

  // The second tab is still playing the swap back when the first moves on.
  first.click("Next round")
  wait(2s)
  for tab in [first, second] {
    expect is_holding(tab, "You", "Neap") and tab.texts(css(".total strong")) == ["7"]
  }
}

test "two tabs share Master's three glamours" {
  set_time_limit(2m)
  fire = Plan { glamour: :fire }
  first = open_game(Session { number: 7, level: :master, played: [fire, fire] })
  second = open_tab("/")
  first.click("Fire")
  play_round(second)
  for tab in [first, second] {
    expect tab.is_disabled("Fire") and tab.texts(css(".allowance")) == ["No glamours left."]
  }
}

test "in each of two tabs, the place goes with that tab's score" {
  first = open_game(Session { number: 87, played: [Plan {}] })
  second = open_tab("/")
  first.click("Ring the bell")
  expect score_and_place(first) == "8, You're first so far."
  expect score_and_place(second) == "13, You're second so far."

  // The first tab is still playing round 2 back when the second plays round 3.
  second.click("Next round")
  play_round(second)
  for tab in [first, second] { expect score_and_place(tab) == "13, You're fourth so far." }
}

// A tab that was asleep hears only the last of another's saves.
test "a recalled pointing is dropped when another tab has retried the round" {
  tab = open_game(Session { number: 7 })
  tab.store(
    :local,
    "session",
    `{"number":7,"played":[{"ranking":{"order":[0,1,2,3,4,5]}}],"is_reviewing":true}`,
  )
  tab.click(css(".chronicle li:last-child button"))
  expect tab.count(css(".chronicle [aria-pressed=true]")) == 1
  expect tab.count(css(".chronicle li")) > 3

  tab.store(:local, "session", `{"number":7,"played":[{}],"is_reviewing":true}`)
  expect tab.count(css(".chronicle li")) == 3
    and tab.count(css(".chronicle [aria-pressed=true]")) == 0
  expect is_holding(tab, "You", "Cinder")
}

test "a tab that has missed another's bell doesn't play a second round" {
  tab = open_game(Session { number: 7 }, has_sound: true)
  elsewhere = each(`{"number":7,"played":[{}],"is_reviewing":true}`, `{"number":7,"played":[{}]}`)
  tab.store(:local, "session", elsewhere, is_heard: false)
  tab.click("Ring the bell")
  wait(30s)
  expect tab.count(css(".parchment .figurine")) == 1
}

test "a tab that rings a round which another has just rung plays it back" {
  elsewhere = `{"number":7,"played":[{}],"is_reviewing":true}`
  tab = open_game(Session { number: 7 })
  tab.store(:local, "session", elsewhere, is_heard: false)
  tab.click("Ring the bell")
  expect tab.is_visible("Skip to the end") and not tab.is_visible("Cinder is yours!")
  wait(30s)
  expect tab.is_visible("Cinder is yours!") and tab.stored(:local, "session") == elsewhere
}

test "a tab that's left on old scores doesn't erase the game that another has begun" {
  tab = open_game(Session { number: 7, played: List.filled(5, Plan {}) })
  tab.store(:local, "session", `{"number":11,"played":[{},{},{}]}`, is_heard: false)
  tab.click("Retry this deal")
  tab.reload()
  expect tab.texts(css(".rounds")) == ["Round 4 of 5"]
}

test "no button on any screen changes a saved game that its tab hasn't shown" {
  set_time_limit(2m)
  shown = each(
    Session { number: 7, played: [Plan {}], plan: Plan { ranking: Ranking { order: all_seats } } },
    Session { number: 7, played: [Plan {}], is_reviewing: true },
    Session { number: 7, played: List.filled(5, Plan {}) },
  )
  newer = json.encode(Session {
    number: 11,
    played: List.filled(3, Plan {}),
    plan: Plan { ranking: Ranking { order: all_seats } },
    is_reviewing: shown.is_reviewing,
  })

  tab = open_game(shown)
  for label in tab.texts(css("button")).filter(text => not text.is_empty()) {
    tab.store(:local, "session", json.encode(shown))
    tab.store(:local, "session", newer, is_heard: false)
    tab.click(css("button", text: label))
    if tab.count(css("dialog")) > 0 { tab.click(css("dialog .gilded")) }
    expect (label, tab.stored(:local, "session")) == (label, some(newer))
  }
}

test "however a card is lifted, no press changes a saved game that its tab hasn't shown" {
  set_time_limit(5m)
  way = each(Way.all)
  var rng = random.new(Int(way))
  shown = Session { number: 7, plan: Plan { ranking: Ranking { order: all_seats } } }
  tab = open_game(shown, size: (1280, 800), has_touch: way.is_by_touch)
  targets: List<Text> = if way.is_drag {
    ["Ring the bell", "Fire"]
  } else {
    ["Ring the bell", "Fire", "Sort by points", "Move Drizzle", css(".held[aria-label^=Mei]")]
  }

  for target in targets {
    // The other tab has changed this round's plan, or played on, or begun another game.
    newer = json.encode(Session {
      number: if rng.below(2) == 0 { 7 } else { 11 },
      played: List.filled(rng.below(3), Plan {}),
      plan: Plan { ..random_plan(edit rng), glamour: :tide },
    })

    tab.store(:local, "session", json.encode(shown))
    tab.reload()
    carry(tab, way, 5, rng.between(1, 5))
    tab.store(:local, "session", newer, is_heard: false)
    match way {
      :space | :click => tab.click(target)
      :tap => tab.tap(target)
      :mouse | :finger => tab.press_in(target, "enter")
    }

    expect (target, tab.stored(:local, "session")) == (target, some(newer))
    expect tab.texts(css(".pots [aria-pressed=true]")) == ["Tide"]
    match way {
      :space | :click | :tap => expect not has_lifted_card(tab)
      :mouse => tab.pointer_up()
      :finger => tab.finger_up()
    }
  }
}

test "with a card lifted, the bell only brings a tab that's behind up to date" {
  set_time_limit(2m)
  newer = `{"number":11,"level":"master","played":[{},{}],"plan":{"glamour":"fire"}}`
  tab = open_game(Session { number: 7 })
  tab.click("Move Bubble")
  expect has_lifted_card(tab)
  tab.store(:local, "session", newer, is_heard: false)
  tab.click("Ring the bell")
  expect tab.stored(:local, "session") == newer
  expect tab.is_visible("Round 3 of 5") and tab.is_visible("Ring the bell")
  expect tab.texts(css(".pots [aria-pressed=true]")) == ["Fire"]
  expect tab.is_visible("3 glamours left.") and not has_lifted_card(tab)
}

test "once a press of the bell has brought a tab up to date, the next one rings" {
  set_time_limit(2m)
  tab = open_game(Session { number: 7 })
  tab.click("Move Bubble")
  tab.store(:local, "session", `{"number":11}`, is_heard: false)
  tab.hover("Ring the bell")
  tab.pointer_down()

  // A press that's let go elsewhere has no click.
  if each(false, true) { tab.hover(css("h1")) }
  tab.pointer_up()
  expect saved_in(tab) == Session { number: 11 }
  if each(false, true) {
    tab.click("Ring the bell")
  } else {
    tab.press_in("Ring the bell", "enter")
  }

  expect saved_in(tab) == Session { number: 11, played: [Plan {}], is_reviewing: true }
}

test "a finger on the bell doesn't press the button that catching up puts under it" {
  set_time_limit(2m)
  newer = `{"number":11,"played":[{}],"is_reviewing":true}`
  tab = open_game(Session { number: 7 }, size: (1280, 800), has_touch: true)
  carry(tab, :tap, 5, 0)
  tab.store(:local, "session", newer, is_heard: false)
  bell = tab.bounding_box(css(".gilded"))
  tab.finger_down("Ring the bell", bell.width / 2.0, bell.height / 2.0)
  wait(each(0.1s, 0.7s))
  tab.finger_up()
  wait(1s)
  expect tab.stored(:local, "session") == newer
  expect tab.bounding_box(css(".gilded")).overlaps(bell)
}
