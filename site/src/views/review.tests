import random
import test_tabs { BrowserTab, css, wait }
import ../helpers {
  arrows, is_holding, marked_wary, move_on, open_game, play_round, ring_and_skip, saved_in,
}
import ../rules/level { Level }
import ../rules/model { Model }
import ../rules/session { Plan, Session }
import ../rules/sight { Sight }

with test_tabs

test "everyone points, the rings glow and trade, and the rest point again" {
  tab = open_game(Session { number: 7 }, has_sound: true)
  tab.click("Ring the bell")
  expect arrows(tab, "wish") == [
    "You → Mei", "Bram → Isolde", "Isolde → Kofi", "Kofi → Kofi", "Mei → Tamsin", "Tamsin → You",
  ]
  wait(1.6s)
  expect arrows(tab, "ring") == ["You → Mei", "Kofi → Kofi", "Mei → Tamsin", "Tamsin → You"]
  expect is_holding(tab, "You", "Drizzle")
  wait(1s)
  expect is_holding(tab, "You", "Cinder") and is_holding(tab, "Tamsin", "Drizzle")
  wait(1.2s)
  expect arrows(tab, "wish") == ["Bram → Isolde", "Isolde → Isolde"]
  expect tab.texts(css(".sitter.gone")) == ["You", "Kofi", "Mei", "Tamsin"]

  // The score doesn't give the ending away.
  expect tab.texts(css(".total strong")) == ["0"]
  wait(10s)
  expect tab.texts(css(".total strong")) == ["7"]
  expect tab.is_visible("Cinder is yours!") and tab.is_visible("Your first choice, worth 7 points.")
}

test "a player whom nobody points at keeps their animal" {
  tab = open_game(Session { number: 7 }, has_sound: true)
  play_round(tab)
  ring_and_skip(tab)
  expect tab.is_visible("Neap stays with you")
    and tab.is_visible("Your sixth choice, worth 2 points.")
  expect arrows(tab, "ring") == [
    "You → You", "Bram → Bram", "Isolde → Mei", "Kofi → Tamsin", "Mei → Isolde", "Tamsin → Kofi",
  ]
}

test "reloading during the swap doesn't take it back" {
  tab = open_game(Session { number: 7 }, has_sound: true)
  tab.click("Ring the bell")
  tab.reload()
  expect tab.is_visible("Cinder is yours!") and tab.is_visible("Round 1 of 5")
}

test "a double click on Next round doesn't ring the next bell" {
  tab = open_game(Session { number: 7 }, has_sound: true)
  tab.click("Ring the bell")
  wait(20s)
  tab.double_click("Next round")
  expect tab.is_visible("Ring the bell") and tab.is_visible("Round 2 of 5")
}

test "a prize's points go by the household as it was, and include the seal that it earned" {
  tab = open_game(Session { number: 7 }, has_sound: true)
  for _ in 0..2 { play_round(tab) }
  ring_and_skip(tab)
  expect tab.is_visible("Flicker is yours!")
    and tab.is_visible("Your first choice, worth 7 points.")
}

test "the outcome says whether the glamour mattered, as far as the notebook can tell" {
  set_time_limit(2m)
  tab = open_game(Session { number: 7 }, has_sound: true)
  for verdict in [
    "Without your glamour, your chance of Cinder would have been 55%.",
    "Without your glamour, you'd have had Neap.",
    "Without your glamour, your chance of Kettle would have been 50%.",
    "Without your glamour, your chance of Nettle would have been 25%.",
    "You'd have had the same without your glamour.",
  ] {
    tab.click("Fire")
    ring_and_skip(tab)
    expect tab.texts(css(".verdict")) == [verdict]
    move_on(tab)
  }
}

test "the outcome doesn't give away a list that the pointing has left in doubt" {
  now = Session { number: 64, played: [Plan { glamour: :storm }], is_reviewing: true }
  real = now.game()

  // Of Isolde's suspected lists, only her real one leads to this prize when nothing is groomed.
  prizes = Sight(now, real, false).notebook()[1].suspects.map(list => {
    var plain = Model(real.deal, :novice)
    plain.dealt.lists[2] = list
    _ = plain.play(Plan {})
    (plain.homes[0][0].name, list == real.deal.lists[2])
  })

  expect prizes == [("Rumble", false), ("Rumble", false), ("Rumble", false), ("Pepper", true)]
  expect not open_game(now).has_text(css(".verdict"), "Pepper")
}

test "who has grown wary is told when the playback ends, and not before" {
  set_time_limit(2m)
  tab = open_game(Session { number: 7, level: :master, plan: Plan { glamour: :fire } })
  tab.click("Ring the bell")
  while tab.is_visible("Skip to the end") {
    expect marked_wary(tab).is_empty() and tab.count(css(".grown-wary")) == 0
    wait(1s)
  }

  expect tab.texts(css(".grown-wary")) == ["Isolde and Mei have grown wary."]
  expect marked_wary(tab) == ["Isolde", "Mei"]
  expect tab.texts(css(".wary")) == ["wary", "wary", "wary", "wary"]

  // They weren't wary yet when they pointed.
  tab.click(css(".chronicle li:first-child button"))
  expect tab.count(css(".sitter .wary")) == 0
  tab.click("Next round")
  expect marked_wary(tab) == ["Isolde", "Mei"]
}

test "nobody grows wary at Novice" {
  tab = open_game(Session { number: 7, plan: Plan { glamour: :fire } })
  ring_and_skip(tab)
  expect marked_wary(tab).is_empty() and tab.count(css(".grown-wary")) == 0
}

fn nearest_sitter(tab: BrowserTab, selector: Str) -> Text? {
  piece = tab.bounding_box(css(selector))
  distances = tab.bounding_boxes(css(".sitter")).map(box => {
    across = box.x - piece.x + (box.width - piece.width) / 2.0
    across.hypot(box.y - piece.y + (box.height - piece.height) / 2.0)
  })

  tab.texts(css(".sitter"))[try all_seats.min_by(seat => distances[seat])]
}

test "arrows and cards are drawn where their labels say" {
  tab = open_game(Session { number: 7 }, has_sound: true)
  tab.set_reduced_motion(true)
  ring_and_skip(tab)
  for (taker, giver, animal) in [("You", "Mei", "Cinder"), ("Mei", "Tamsin", "Bubble")] {
    expect nearest_sitter(tab, ".arrow[aria-label^={taker}] .head") == giver
    expect nearest_sitter(tab, ".held[aria-label*={animal}]") == taker
  }
}

// Returns within a twentieth of a second of the playback's end.
fn sit_through(tab: BrowserTab) {
  while tab.count(css(".prize")) == 0 { wait(0.05s) }
}

test "a press on Skip to the end that's a little late doesn't lose the outcome" {
  set_time_limit(2m)
  tab = open_game(Session { number: 7, level: :master })
  tab.resize(1366, 768)
  tab.click("Fire")
  tab.click("Ring the bell")
  wait(1s)
  tab.hover("Skip to the end")
  sit_through(tab)
  wait(0.1s)
  if each(true, false) {
    tab.pointer_down()
    tab.pointer_up()
  } else {
    tab.press("enter")
  }

  expect tab.is_visible("Round 1 of 5") and tab.is_visible("Cinder is yours!")
  expect tab.is_visible("You'd have had the same without your glamour.")
  wait(1s)
  tab.click("Next round")
  expect tab.is_visible("Round 2 of 5")
}

test "the half second after a playback holds up only the way on" {
  set_time_limit(2m)
  tab = open_game(Session { number: 7 })
  tab.click("Ring the bell")
  sit_through(tab)
  tab.click(css(".chronicle li:nth-child(2) button"))
  expect arrows(tab, "ring") == ["Isolde → Isolde"] and arrows(tab, "wish") == ["Bram → Isolde"]
  tab.click("Next round")
  expect tab.is_visible("Round 1 of 5") and saved_in(tab).is_reviewing
}

type Press = click | tap | enter | space

test "a review ignores every press for half a second after its playback ends by itself, and no other" {
  set_time_limit(5m)
  press = each(Press.all)
  (is_skipped, delay, is_ignored) =
    each((false, 0s, true), (false, 0.4s, true), (false, 0.5s, false), (true, 0s, false))
  earlier = each(0, 4)
  var rng = random.new(Int(press) + delay.ms() + earlier)
  tab = open_game(Session {
    number: rng.between(1, 999_999),
    level: Level.all[rng.below(2)],
    played: List.filled(earlier, Plan {}),
  })

  tab.press_in("Ring the bell", "enter")
  if is_skipped { tab.press("enter") } else { sit_through(tab) }
  wait(delay)
  onward = if earlier == 4 { "See the scores" } else { "Next round" }
  match press {
    :click => tab.click(onward)
    :tap => tab.tap(onward)
    :enter | :space => tab.press(press.name)
  }

  // An ignored press isn't kept for later.
  wait(1s)
  expect tab.is_visible(onward) == is_ignored and saved_in(tab).is_reviewing == is_ignored
}
