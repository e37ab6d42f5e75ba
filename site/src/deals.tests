// Plays the page on many deals, and reads each screen back against the plain model.
import json
import random
import test_tabs { BrowserTab, css, wait }
import ./cast { name_of }
import ./helpers { arrows, is_holding, labels, marked_rumors, marked_wary, move_on, open_game }
import ./rules/animals { Animal, Talent }
import ./rules/deal { Deal, DealNumber }
import ./rules/forecast { Outlook, odds }
import ./rules/level { Level }
import ./rules/model { Finger, Model, Outcome, random_plan }
import ./rules/ranking { Ranking }
import ./rules/seats { all_seats, per_seat }
import ./rules/session { Plan, Session }
import ./rules/sight { sight_of }

with test_tabs

const words: List<Text> = ["first", "second", "third", "fourth", "fifth", "sixth"]

test "a whole game shows what the model does, at every pointing" {
  set_time_limit(5m)
  (number, level) = each(
    (1, Level.novice),
    (58, Level.novice),
    (4096, Level.novice),
    (999_999, Level.novice),
    (2, Level.master),
    (999_999, Level.master),
  )
  var now = Session { number, level }, plain = Model(Deal(number), level), rng = random.new(-number)
  tab = open_game(now)
  for _ in 0..5 {
    // Moving a card needs Chromium, so the ranking arrives as if from another tab.
    var plan = random_plan(edit rng)
    tab.store(:local, "session", json.encode(Session {
      ..now,
      plan: Plan { ranking: plan.ranking },
    }))

    tab.click(css(".held[aria-label^={name_of(plan.brushed)}]"))
    if plain.groomed(Plan {})[plan.brushed].glamour is not none { plan.brushed = 0 }
    if plan.glamour is some(talent) and not tab.is_disabled(talent.label) {
      tab.click(talent.label)
    }

    expect_planning(tab, Session { ..now, plan }, plain)

    before = copy plain
    outcome = plain.play(plan)
    tab.click("Ring the bell")
    expect_playback(tab, now, before, outcome)
    now = Session { number, level, played: now.played + [plan] }
    expect_prize(tab, before, outcome)
    expect_score_and_place(tab, Session { ..now, is_reviewing: true }, plain)
    expect_wariness_and_glamours(tab, plain)
    move_on(tab)
  }

  expect_register(tab, plain)
}

test "a saved game opens where it was left" {
  set_time_limit(5m)
  seed = each(0..36)
  level = if seed < 24 { Level.novice } else { :master }
  var rng = random.new(seed)
  number: DealNumber = rng.between(1, 999_999)
  played = List.filled_by(seed % 6, _ => random_plan(edit rng))
  now = Session { number, level, played, plan: random_plan(edit rng) }
  var plain = Model(Deal(number), level)
  for plan in played { _ = plain.play(plan) }

  tab = open_game(now)
  if played.size == 5 { expect_register(tab, plain) } else { expect_planning(tab, now, plain) }
}

fn expect_planning(tab: BrowserTab, now: Session, plain: Model) {
  cards = plain.cards()
  order = now.plan.ranking?.order else plain.order_by_points(0, cards)
  for seat in all_seats { expect is_holding(tab, name_of(seat), cards[seat].name) }
  expect tab.texts(css(".hand .card-name")) == order.map(seat => cards[seat].name)
  expect tab.texts(css(".worth")) == order.map(seat => "+{plain.worth(0, cards[seat])}")
  expect arrows(tab, "wish") == ["You → {name_of(order[0])}"]
  expect_score_and_place(tab, now, plain)
  for seat, card in plain.groomed(now.plan) {
    lent = card.glamour.map(glamour => if glamour.maker == 0 {
      ".glamour.talent-{glamour.talent.name}"
    } else {
      ".bait.talent-{glamour.talent.name}"
    })

    stars = ".held[aria-label^={name_of(seat)}] .star{lent else ":not(.solid)"}"
    expect tab.count(css(stars)) == (if lent is none { 0 } else { 2 })
  }

  expect marked_rumors(tab)
    == all_seats[1..].map(seat => "{name_of(seat)} {plain.dealt.rumors[seat].label}")
  expect_wariness_and_glamours(tab, plain)
  expect_deductions(tab, now, plain.groomed(now.plan), Ranking { order })
}

fn expect_score_and_place(tab: BrowserTab, now: Session, plain: Model) {
  (best, worst) = plain.places(sight_of(now, false).notebook())
  expect best <= plain.place(0) <= worst
  place = match words[best - 1..worst] {
    [only] => "{only}"
    [one, next] => "{one} or {next}"
    else => "between {words[best - 1]} and {words[worst - 1]}"
  }

  expect tab.texts(css(".total strong")) == ["{plain.score(0)}"]
  expect tab.texts(css(".place-range")).join("")
    == (if plain.homes[0].is_empty() { "" } else { "You're {place} so far." })
}

fn expect_wariness_and_glamours(tab: BrowserTab, plain: Model) {
  expect marked_wary(tab) == plain.wary.map(seat => name_of(seat))
  left = ["3 glamours left.", "2 glamours left.", "1 glamour left.", "No glamours left."]
  expect tab.texts(css(".allowance")).join("")
    == (if plain.level == :master { left[plain.spent] } else { "" })
}

// The model has no notebook, so this only checks that the page asks the rules the right questions.
fn expect_deductions(tab: BrowserTab, now: Session, cards: [Animal], wishes: Ranking) {
  all_notes = sight_of(now, false).notebook()
  expect tab.texts(css(".notebook .chance"))
      .map(text => text.replace("yes", "100%").replace("no", "0%"))
    == all_notes.flat_map(notes => Talent.all.map(talent => "{notes.chance_of_lacking(talent)}%"))

  show = per_seat(seat => cards[seat])
  outlooks = all_notes.map(notes => Outlook(notes, show))
  hunches = outlooks.map(outlook => outlook.hunch())
  expect arrows(tab, "hunch")
    == hunches.map(hunch => "{name_of(hunch.seat)} → {name_of(hunch.target)}")
  expect tab.texts(css(".likelihood")) == hunches.map(hunch => "{hunch.chance}%")
  chances = odds(outlooks, wishes)
  expect tab.texts(css(".odds")) == wishes.order.map(seat => "{chances[seat]}% chance")
}

fn expect_playback(tab: BrowserTab, now: Session, before: Model, outcome: Outcome) {
  cards = before.cards()
  var holding = copy all_seats
  for fingers in outcome.turns {
    wait(0.5s)
    expect arrows(tab, "wish") == drawn(fingers)
    wait(1.5s)
    expect arrows(tab, "ring") == drawn(fingers.filter(finger => finger.is_in_ring))
    wait(1s)
    for finger in fingers {
      if finger.is_in_ring { holding[finger.from] = finger.to }
    }

    for seat in all_seats {
      expect is_holding(tab, name_of(seat), cards[holding[seat]].name)
    }

    expect_score_and_place(tab, now, before)
    wait(0.5s)
  }

  wait(1s)
}

fn drawn(fingers: [Finger]) -> List<Text> {
  fingers.map(finger => "{name_of(finger.from)} → {name_of(finger.to)}")
}

fn expect_prize(tab: BrowserTab, before: Model, outcome: Outcome) {
  prize = before.cards()[outcome.taken[0]]
  points = before.worth(0, prize)
  position = outcome.order.find(outcome.taken[0]) else panic("a ranking has every animal")
  choice = words[position]
  expect tab.texts(css(".prize .card-name")) == [prize.name]
  expect tab.is_visible("Your {choice} choice, worth {points.with_noun("point", "points")}.")
  expect tab.texts(css(".total strong")) == ["{before.score(0) + points}"]
}

fn expect_register(tab: BrowserTab, plain: Model) {
  best_first = all_seats.sorted_by(seat => -plain.score(seat))
  expect tab.texts(css(".score")) == best_first.map(seat => "{plain.score(seat)}")
  expect tab.texts(css(".entrant")) == best_first.map(
    seat => "{1 + all_seats.count(other => plain.score(other) > plain.score(seat))}. {name_of(seat)}"
  )
  expect tab.texts(css(".fan .card-name")) == plain.homes[0].map(animal => animal.name)
  for at, seat in best_first {
    (row, list) = (".register tbody tr:nth-of-type({at + 1})", plain.dealt.lists[seat])
    expect labels(tab, "{row} .figurine", "").map(label => "{label.cut(' ').0}")
      == plain.homes[seat].map(animal => animal.name)
    expect labels(tab, "{row} .progress", "").map(label => label.cut_last(' ').1 else "").join(" ")
      == "{list.first.label} {list.second.label} {list.third.label}"
    expect tab.has_text(css(".curtain-call h2"), name_of(seat))
      == (plain.score(seat) == plain.score(best_first[0]))
  }
}
