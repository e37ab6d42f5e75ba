import test_tabs { css }
import ../helpers { marked_rumors, move_on, notebook_row, open_game, ring_and_skip }
import ../rules/level { Level }
import ../rules/session { Plan, Session }

// The chances come from a separate program, which tried all 120 lists on deal 7.
test "the notebook learns from a round once it has been shown" with test_tabs {
  tab = open_game(Session { number: 7 }, has_sound: true)
  expect tab.texts(css(".rival")) == ["Bram", "Isolde", "Kofi", "Mei", "Tamsin"]
  expect notebook_row(tab, 0) == "40% yes 40% 40% 40% 40%"
  tab.click("Ring the bell")
  expect notebook_row(tab, 0) == "40% yes 40% 40% 40% 40%"
    and tab.count(css(".rival .figurine")) == 0

  tab.click("Skip to the end")
  expect notebook_row(tab, 0) == "yes yes no no no yes"
  expect notebook_row(tab, 3) == "no 33% 67% yes no yes"
  expect notebook_row(tab, 4) == "13% 33% yes 40% yes 13%"
  expect tab.texts(css(".rival:has([aria-label^=Drizzle])")) == ["Tamsin"]
}

test "the notebook learns from a rival's grooming when planning begins, and no sooner"
    with test_tabs {
  tab = open_game(Session { number: 10, level: :master })
  bram = notebook_row(tab, 0)
  expect not bram.contains("40%") and notebook_row(tab, 1).contains("40%")
  tab.click("Ring the bell")
  expect notebook_row(tab, 0) == bram

  // It's Isolde's turn next, and only her row changes when it comes.
  tab.click("Skip to the end")
  before = List.filled_by(5, at => notebook_row(tab, at))
  tab.click("Next round")
  expect List.filled_by(5, at => notebook_row(tab, at) != before[at])
    == [false, true, false, false, false]
}

const rumors_of_deal_7: List<Text> = [
  "Bram Tide", "Isolde Herb", "Kofi Herb", "Mei Moon", "Tamsin Herb",
]

test "the notebook marks each rival's rumor all game, and nothing else" with test_tabs {
  set_time_limit(2m)
  tab = open_game(Session { number: 7, level: each(Level.novice, :master) })
  for _ in 0..5 {
    expect marked_rumors(tab) == rumors_of_deal_7
    ring_and_skip(tab)
    expect marked_rumors(tab) == rumors_of_deal_7
    move_on(tab)
  }
}

test "a rumor stays marked once its talent is no longer lacked" with test_tabs {
  tab = open_game(Session { number: 7, level: :master, played: List.filled(4, Plan {}) })
  expect marked_rumors(tab) == rumors_of_deal_7
  said = tab.texts(css(".entry:has(.rumor) .chance"))
  expect said[0] == "no" and said[3] == "no"
}
