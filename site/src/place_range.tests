// The place so far, with answers that the owner worked out.
import test_tabs { BrowserTab, css, wait }
import ./helpers { move_on, open_game, ring_and_skip, score_and_place }
import ./rules/animals { Talent }
import ./rules/level { Level }
import ./rules/ranking { Ranking }
import ./rules/session { Plan, Session }

with test_tabs

test "the place is told round by round, and ends as the last screen has it" {
  set_time_limit(2m)
  (number, level, swaps) = each(
    (
      87,
      Level.novice,
      [(8, "first"), (13, "second"), (13, "fourth"), (21, "fourth"), (21, "sixth")],
    ),
    (57, Level.master, [(8, "first"), (14, "first"), (19, "second"), (24, "third"), (29, "first")]),
  )
  tab = open_game(Session { number, level })
  expect score_and_place(tab) == "0"
  for (score, place) in swaps {
    ring_and_skip(tab)
    expect score_and_place(tab) == "{score}, You're {place} so far."
    move_on(tab)
  }

  expect tab.is_visible("Your household comes {swaps[4].1}, with {swaps[4].0} points.")
  expect score_and_place(tab) == ""
  tab.click("Retry this deal")
  expect score_and_place(tab) == "0"
}

test "a shared place has the same words" {
  expect Session { number: 115, played: [Plan {}] }.game().score(1) == 8
  tab = open_game(Session { number: 115 })
  ring_and_skip(tab)
  expect score_and_place(tab) == "8, You're first so far."
}

test "the place waits for the playback to end, and planning doesn't move it" {
  set_time_limit(2m)
  tab = open_game(Session { number: 87 })
  tab.click("Ring the bell")
  while tab.is_visible("Skip to the end") {
    expect score_and_place(tab) == "0"
    wait(0.5s)
  }

  expect score_and_place(tab) == "8, You're first so far."
  wait(0.5s)
  tab.click("Next round")
  tab.click("Ring the bell")
  wait(3s)
  expect score_and_place(tab) == "8, You're first so far."
  tab.click("Skip to the end")
  expect score_and_place(tab) == "13, You're second so far."

  tab.click("Next round")
  for talent in Talent.all {
    tab.click(talent.label)
    expect score_and_place(tab) == "13, You're second so far."
  }

  tab.reload()
  expect score_and_place(tab) == "13, You're second so far."
}

test "a ranking that hasn't been played doesn't move the place" {
  plan = Plan { ranking: Ranking { order: each([0, 1, 2, 3, 4, 5], [5, 4, 3, 2, 1, 0]) } }
  tab = open_game(Session { number: 87, played: [Plan {}, Plan {}], plan })
  expect score_and_place(tab) == "13, You're second so far."
}

test "a glamour counts for nothing in the place" {
  tab = open_game(Session { number: 1 })
  tab.click("Fire")
  ring_and_skip(tab)
  expect tab.is_visible("Drizzle stays with you")
    and score_and_place(tab) == "2, You're fifth so far."
}

test "the place is beside the score and takes no more room, even in a phone's Your list" {
  set_time_limit(2m)
  tab = open_game(Session { number: 87, played: [Plan {}, Plan {}] })
  (width, height, panel) =
    each((1130, 600, ".board"), (1280, 752, ".board"), (320, 700, ".consult"))
  tab.resize(width, height)
  if panel == ".consult" { tab.click(css("button", text: "Your list")) }

  list = "{panel} > .parchment"
  expect tab.texts(css("{list} .place-range")) == ["You're second so far."]
  (line, score) =
    (tab.bounding_box(css("{list} .place-range")), tab.bounding_box(css("{list} .total strong")))
  expect line.x + line.width <= score.x
  expect tab.bounding_box(css("{list} .total")).height < score.height + 1.0
  expect not tab.overflows_horizontally(css(list))
}

test "the longest range is beside the score too, and planning and review still fit 1130 by 600" {
  set_time_limit(2m)
  tab = open_game(Session { number: 4, level: :master, played: [Plan {}, Plan {}] })
  tab.resize(1130, 600)
  expect score_and_place(tab) == "12, You're between second and fourth so far."
  (line, score) = (tab.bounding_box(css(".place-range")), tab.bounding_box(css(".total strong")))
  expect line.x + line.width <= score.x
  for next in ["Ring the bell", "Skip to the end", "Next round"] {
    expect tab.bounding_box(css("body")).height == 600.0
    tab.press_in(next, "enter")
    wait(1s)
  }
}

test "the place is a range while the notebook leaves it open" {
  set_time_limit(2m)
  tab = open_game(Session { number: 7 })
  for (score, place) in [
    (7, "between first and fourth"),
    (9, "between third and fifth"),
    (16, "third or fourth"),
    (19, "sixth"),
    (30, "second"),
  ] {
    ring_and_skip(tab)
    expect score_and_place(tab) == "{score}, You're {place} so far."
    move_on(tab)
  }
}

test "the place doesn't say whether a rival wants a talent that the notebook is unsure of" {
  tab = open_game(Session { number: 18 })
  ring_and_skip(tab)
  expect score_and_place(tab) == "7, You're between first and fifth so far."
  expect tab.texts(css(".notebook tr:nth-of-type(2) .chance.talent-moon")) == ["25%"]
}

fn expect_even_after_reload(tab: BrowserTab, line: Str) {
  expect score_and_place(tab) == line
  tab.reload()
  expect score_and_place(tab) == line
}

test "at Master, the range may narrow when planning begins" {
  set_time_limit(2m)
  tab = open_game(Session { number: 4, level: :master, played: [Plan {}] })
  ring_and_skip(tab)
  expect_even_after_reload(tab, "12, You're between first and fourth so far.")
  tab.click("Next round")
  expect_even_after_reload(tab, "12, You're between second and fourth so far.")
  tab.click("Ring the bell")
  wait(3s)
  expect score_and_place(tab) == "12, You're between second and fourth so far."
  tab.click("Skip to the end")
  tab.click("Next round")

  ring_and_skip(tab)
  expect_even_after_reload(tab, "25, You're second or third so far.")
  tab.click("Next round")
  expect_even_after_reload(tab, "25, You're second so far.")
}

test "the true place waits for the last screen" {
  tab = open_game(Session { number: 10, level: :master, played: List.filled(4, Plan {}) })
  ring_and_skip(tab)
  expect score_and_place(tab) == "30, You're first or second so far."
  tab.click("See the scores")
  expect tab.is_visible("Your household comes second, with 30 points.")
}
