// What the page shows and plays while a card is lifted.
import json
import random
import test_tabs { BoundingBox, BrowserTab, css, wait }
import ../gestures { Way, carry, drag_to, has_lifted_card, slots_in }
import ../helpers { arrows, open_game, ring_and_skip, saved_in }
import ../rules/deal { Deal }
import ../rules/level { Level }
import ../rules/model { Model, random_plan }
import ../rules/ranking { Ranking }
import ../rules/seats { all_seats }
import ../rules/session { Plan, Session }

with test_tabs

fn scroll_down(tab: BrowserTab, pixels: F64) {
  tab.scroll_by(css("body"), 0.0, pixels)
  wait(1s)
}

fn box_of(tab: BrowserTab, name: Str) -> BoundingBox {
  tab.bounding_box(css(".choice:has([aria-label^={name}])"))
}

fn is_at(box: BoundingBox, x: F64, y: F64) -> Bool { (box.x - x).hypot(box.y - y) < 1.0 }

test "however far the page is scrolled, a lifted card is under the pointer, or else in its position" {
  set_time_limit(5m)
  way = each(Way.all)
  (width, height) = each((360, 700), (844, 390), (1280, 450))
  var rng = random.new(width + Int(way))
  tab = open_game(Session { number: 7 }, size: (width, height), has_touch: way.is_by_touch)
  (hand, slots) = (tab.bounding_box(css(".hand")), slots_in(tab))

  // This leaves the hand anywhere that shows all of it.
  scroll_down(tab, hand.y - rng.float() * (F64(height) - hand.height))
  expect tab.bounding_box(css(".hand")).y < hand.y

  (from, to) = (rng.below(6), rng.below(6))
  name = tab.texts(css(".hand .card-name"))[from]
  carry(tab, way, from, to)
  aside = if way.is_drag { 20.0 * rng.float() } else { 0.0 }
  for scrolled_since in [0.0, -30.0] {
    if way != :finger { scroll_down(tab, scrolled_since) }
    if way.is_drag { drag_to(tab, way, slots[to], aside: aside) }
    corner = tab.bounding_box(css(".hand"))
    expect is_at(box_of(tab, name), corner.x + slots[to].x + aside, corner.y + slots[to].y)
  }
}

test "on a scrolled phone, a dragged card stays under the finger" {
  set_time_limit(2m)
  tab = open_game(Session { number: 7 }, size: (360, 700), has_touch: true)
  scroll_down(tab, 2000.0)
  (from, to) = (box_of(tab, "Cinder"), box_of(tab, "Drizzle"))
  left = from.x - tab.bounding_box(css(".hand")).x
  tab.finger_down(css(".hand"), left + 45.0, 60.0)
  wait(1s)
  for quarters in 1..=4 {
    across = (to.x - from.x) * F64(quarters) / 4.0
    tab.finger_move(css(".hand"), left + 45.0 + across, 60.0)
    wait(0.3s)
    expect is_at(box_of(tab, "Cinder"), from.x + across, from.y)
  }

  tab.finger_up()
  expect tab.texts(css(".hand .card-name"))
    == ["Tango", "Drizzle", "Cinder", "Echo", "Shanty", "Bubble"]
}

test "on a scrolled phone, two taps move a card" {
  set_time_limit(2m)
  tab = open_game(Session { number: 7 }, size: (390, 844), has_touch: true)
  scroll_down(tab, 309.0)
  tab.tap("Move Shanty")
  wait(1s)
  tab.tap("Move Tango")
  for _ in 0..2 {
    expect tab.texts(css(".hand .card-name"))
      == ["Cinder", "Shanty", "Tango", "Drizzle", "Echo", "Bubble"]
    tab.reload()
  }
}

test "on a scrolled page, a card that the keys lift stays in the row" {
  set_time_limit(2m)
  tab = open_game(Session { number: 7 }, size: (1024, 700))
  scroll_down(tab, 2000.0)
  before = box_of(tab, "Cinder")
  tab.press_in("Move Cinder", "space")
  wait(1s)
  expect is_at(box_of(tab, "Cinder"), before.x, box_of(tab, "Tango").y)
}

data DrawnCard { number: Text, name: Text, chance: Text, is_dimmed: Bool }

// A lifted card keeps its position in the document, so this goes by where each card is drawn.
fn drawn_cards(tab: BrowserTab) -> List<DrawnCard> {
  (names, boxes) = (tab.texts(css(".hand .card-name")), tab.bounding_boxes(css(".choice")))
  (numbers, chances) = (tab.texts(css(".hand .position")), tab.texts(css(".odds")))
  dimmed = tab.texts(css(".unwanted .card-name"))
  top = tab.bounding_box(css(".hand")).y
  drawn = all_seats.sorted_by(at => (boxes[at].y - top > boxes[at].height / 2.0, boxes[at].x))
  drawn.map(at => DrawnCard {
    number: numbers[at],
    name: names[at],
    chance: chances[at],
    is_dimmed: dimmed.has(names[at]),
  })
}

// Gives a line for each card, and then the player's arrow.
fn reading(tab: BrowserTab) -> List<Text> {
  cards = drawn_cards(tab).map(card => {
    dimming = if card.is_dimmed { ", dimmed" } else { "" }
    "{card.number} {card.name} {card.chance}{dimming}"
  })

  cards + arrows(tab, "wish")
}

// deals.tests checks what the page shows for a ranking that's saved.
test "however a card is lifted, the page shows and plays what it would with that order saved" {
  set_time_limit(5m)
  (way, level) = (each(Way.all), each(Level.all))
  var rng = random.new(10 * Int(way) + Int(level))
  played = List.filled_by(rng.below(5), _ => random_plan(edit rng))
  now = Session { number: rng.between(1, 999_999), level, played, plan: random_plan(edit rng) }
  var plain = Model(Deal(now.number), level)
  for plan in played { _ = plain.play(plan) }

  from = rng.below(6)
  to = (from + rng.between(1, 5)) % 6
  var order = now.plan.ranking?.order else plain.order_by_points(0, plain.cards())
  moved = order.remove(from)
  order.insert(to, moved)
  settled = Session { ..now, plan: Plan { ..now.plan, ranking: Ranking { order } } }
  tab = open_game(settled, size: (1280, 800), has_touch: way.is_by_touch)
  expected = reading(tab)

  tab.store(:local, "session", json.encode(now))
  tab.reload()
  carry(tab, way, from, to)
  expect reading(tab) == expected
  match way {
    :mouse | :finger => tab.press_in("Ring the bell", "enter")
    :tap => tab.tap("Ring the bell")
    :space | :click => {
      tab.hover("Ring the bell")
      tab.pointer_down()
      wait(0.5s)
      expect reading(tab) == expected
      tab.pointer_up()
    }
  }

  expect saved_in(tab).played == played + [settled.plan]
}

test "the odds follow a lifted card, until the bell plays it or Escape puts it back" {
  set_time_limit(2m)
  tab = open_game(Session { number: 7 })
  carry(tab, :space, 5, 0)
  expect reading(tab) == [
    "1 Bubble 68% chance",
    "2 Cinder 10% chance",
    "3 Tango 7% chance",
    "4 Drizzle 15% chance",
    "5 Echo 0% chance, dimmed",
    "6 Shanty 0% chance, dimmed",
    "You → Tamsin",
  ]

  if each(true, false) {
    ring_and_skip(tab)
    expect tab.is_visible("Bubble is yours!")
  } else {
    tab.press("escape")
    wait(0.5s)
    expect reading(tab) == [
      "1 Cinder 54% chance",
      "2 Tango 21% chance",
      "3 Drizzle 25% chance",
      "4 Echo 0% chance, dimmed",
      "5 Shanty 0% chance, dimmed",
      "6 Bubble 0% chance, dimmed",
      "You → Mei",
    ]
  }
}

test "the bell doesn't give the player an animal that they've moved their own in front of" {
  tab = open_game(Session { number: 7 }, has_sound: true)
  tab.focus("Move Drizzle")
  for key in ["space", "left", "left"] { tab.press(key) }
  tab.click("Ring the bell")
  tab.reload()
  expect tab.is_visible("Drizzle stays with you")
}

test "however a card is moved, the bell plays the order that's on the screen" {
  set_time_limit(2m)
  (is_by_keys, is_put_down, is_by_finger) =
    (each(true, false), each(true, false), each(true, false))
  tab = open_game(Session { number: 58 })
  handle = css(".hand li:nth-child(6) button")
  if is_by_keys { tab.press_in(handle, "space") } else { tab.click(handle) }
  for key in ["left", "left"] { tab.press(key) }
  if is_put_down { tab.press("space") }

  wait(0.5s)
  shown = drawn_cards(tab).map(card => card.name)
  if is_by_finger { tab.tap("Ring the bell") } else { tab.click("Ring the bell") }

  expect saved_in(tab)
      .game().rounds
      .map(round => round.ranking.order.map(seat => round.show[seat].name))
    == [shown]
}

fn open_with_bubble_lifted() -> BrowserTab {
  tab = open_game(Session { number: 7 }, size: (1280, 800))
  carry(tab, :space, 5, 0)
  expect has_lifted_card(tab)
  tab
}

test "a reload forgets a lifted card" {
  set_time_limit(2m)
  tab = open_with_bubble_lifted()
  tab.reload()
  expect tab.texts(css(".hand .card-name"))
    == ["Cinder", "Tango", "Drizzle", "Echo", "Shanty", "Bubble"]
  expect tab.is_disabled("Sort by points")
}

test "a click on a talent puts a lifted card back" {
  set_time_limit(2m)
  tab = open_with_bubble_lifted()
  tab.click("Fire")
  wait(0.5s)
  expect not has_lifted_card(tab) and drawn_cards(tab)[5].name == "Bubble"
  expect tab.texts(css(".pots [aria-pressed=true]")) == ["Fire"]
  expect saved_in(tab) == Session { number: 7, plan: Plan { glamour: :fire } }
}

test "a press of the bell that's let go elsewhere puts a lifted card down, and plays nothing" {
  set_time_limit(2m)
  tab = open_with_bubble_lifted()
  tab.hover("Ring the bell")
  tab.pointer_down()
  tab.hover(css("h1"))
  tab.pointer_up()
  expect tab.is_visible("Round 1 of 5") and tab.is_visible("Ring the bell")
  tab.reload()
  expect tab.texts(css(".hand .card-name"))
    == ["Bubble", "Cinder", "Tango", "Drizzle", "Echo", "Shanty"]
  expect tab.texts(css(".odds")) == [68, 10, 7, 15, 0, 0].map(chance => "{chance}% chance")
}
