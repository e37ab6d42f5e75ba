import test_tabs { css, open_tab, wait }
import ../helpers { is_holding, open_game, play_round, saved_in }
import ../rules/session { Plan, Session }

with test_tabs

test "the dots mark the rounds that have been played back, and the one on the screen" {
  (played, is_reviewing, present) = each((0, false, 1), (2, true, 2), (2, false, 3), (5, false, 5))
  tab = open_game(Session { number: 7, played: List.filled(played, Plan {}), is_reviewing })
  expect tab.texts(css(".rounds")) == ["Round {present} of 5"]
  expect tab.count(css(".rounds .past")) == played
  expect tab.count(css(".rounds .present")) == 1
    and tab.count(css(".rounds i:nth-of-type({present}).present")) == 1
}

test "the guide opens by itself only on a first visit" {
  tab = open_tab("/")
  expect tab.is_visible("It's registration day!")
  tab.click("To the circle")
  tab.reload()
  expect not tab.is_visible("It's registration day!")
  tab.click("How to play")
  expect tab.is_visible("It's registration day!")
}

test "the guide explains Master" {
  tab = open_game(Session { number: 7 })
  tab.click("How to play")
  expect tab.texts(css("dialog .master b")) == [
    "Three glamours.",
    "Rivals groom in turn.",
    "Theirs has a dashed border.",
    "Fooled once, wary for good.",
  ]
}

test "the guide explains the place so far, and its range" {
  tab = open_game(Session { number: 7 })
  tab.click("How to play")
  expect tab.has_text(css("dialog"), "your list says what place you're in so far")
  expect tab.has_text(css("dialog"), "runs from your best place to your worst")
}

test "a wrong deal number is refused, and backing out keeps the game" {
  tab = open_game(Session { number: 7 }, has_sound: true)
  play_round(tab)
  tab.click("New game")
  tab.type("Deal number", each("0", "owl", "1000000"))
  tab.press("enter")
  expect tab.is_disabled("Deal") and tab.is_visible("Choose a number from 1 to 999999.")
  tab.click("Keep playing")
  expect tab.is_visible("Round 2 of 5")
}

test "a deal number has to be whole, and may have spaces round it" {
  tab = open_game(Session { number: 7 })
  tab.click("New game")
  tab.type("Deal number", "7.5")
  expect tab.is_disabled("Deal") and tab.is_visible("Choose a number from 1 to 999999.")
  tab.type("Deal number", " 58 ")
  tab.press("enter")
  expect saved_in(tab) == Session { number: 58 }
  for (holder, animal) in [
    ("You", "Reed"), ("Bram", "Barley"), ("Isolde", "Shanty"), ("Kofi", "Vesper"),
    ("Mei", "Rumble"), ("Tamsin", "Wick"),
  ] {
    expect is_holding(tab, holder, animal)
  }
}

test "a friend's deal can be started in the middle of a swap" {
  tab = open_game(Session { number: 11 }, has_sound: true)
  tab.click("Ring the bell")
  wait(2s)
  tab.click("New game")
  expect tab.has_text(css("dialog"), "which is deal 11.")
  tab.type("Deal number", "7")
  tab.click("Deal")
  wait(2s)
  expect is_holding(tab, "You", "Drizzle") and tab.is_visible("Ring the bell")
}

test "a first visit is Novice" { expect saved_in(open_tab("/")).level == :novice }

test "New game offers both levels, and starts on the current one" {
  (current, chosen) = (each(Level.novice, :master), each(Level.novice, :master))
  tab = open_game(Session { number: 11, level: current })
  tab.click("New game")
  expect tab.is_focused("Deal number")
  expect tab.texts(css(".level b")) == ["Novice", "Master"]
  expect tab.texts(css(".level small")) == Level.all.map(level => "{tell_level(level)}")
  expect tab.texts(css(".level:has(:checked) b")) == [current.label]

  tab.click(css(".level b", text: chosen.label))
  expect saved_in(tab).level == current
  tab.type("Deal number", "7")
  tab.click("Deal")
  expect saved_in(tab) == Session { number: 7, level: chosen }
  expect is_holding(tab, "You", "Drizzle")
}

test "the sound stays off after a reload" {
  tab = open_game(Session { number: 7 }, has_sound: true)
  tab.click("Turn sound off")
  tab.reload()
  expect tab.is_visible("Turn sound on")
}
