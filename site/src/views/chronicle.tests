import test_tabs { css, wait }
import ../helpers { arrows, is_holding, open_game, play_round, ring_and_skip }
import ../rules/session { Session }

with test_tabs

test "the story keeps pace with the circle" {
  tab = open_game(Session { number: 7 }, has_sound: true)
  tab.click("Ring the bell")
  expect tab.texts(css(".chronicle span")) == ["Hands go up…"]
  wait(2s)
  expect tab.texts(css(".chronicle span"))
    == ["You, Mei and Tamsin swap in a ring.", "Kofi keeps Echo."]
}

test "the story says what went wrong, and a pointing can be seen again" {
  tab = open_game(Session { number: 7 }, has_sound: true)
  play_round(tab)
  ring_and_skip(tab)
  expect tab.texts(css(".chronicle span")) == [
    "Bram keeps Pepper.",
    "Kofi and Tamsin swap.",
    "You still hope for Flint.",
    "Isolde and Mei swap.",
    "You miss out on Flint.",
    "You keep Neap.",
  ]
  expect tab.count(css(".verdict")) == 0

  second = css(".chronicle li:nth-child(2) button")
  tab.click(second)
  expect arrows(tab, "wish") == ["You → Mei"]
  expect arrows(tab, "ring") == ["Isolde → Mei", "Mei → Isolde"]
  expect is_holding(tab, "Mei", "Flint") and is_holding(tab, "Kofi", "Rumble")
  tab.click(second)
  expect is_holding(tab, "Isolde", "Flint")
}

test "all six can swap in one ring, which leaves the widest range of places" {
  tab = open_game(Session { number: 12 })
  ring_and_skip(tab)
  expect tab.texts(css(".chronicle strong")) == ["Pointing 1"]
  expect tab.texts(css(".chronicle span"))
    == ["You, Kofi, Bram, Isolde, Mei and Tamsin swap in a ring."]
  expect tab.is_visible("Lullaby is yours!")
    and tab.is_visible("Your first choice, worth 7 points.")
  expect tab.is_visible("You're between first and sixth so far.")
}

test "a swap can take six pointings" {
  tab = open_game(Session { number: 49 })
  ring_and_skip(tab)
  told = List.filled_by(
    tab.count(css(".chronicle li")),
    at => tab.texts(css(".chronicle li:nth-child({at + 1}) span")),
  )
  expect told == [
    ["Mei keeps Barley.", "You miss out on Barley."],
    ["You keep Flint."],
    ["Bram keeps Squall."],
    ["Kofi keeps Adagio."],
    ["Tamsin keeps Vesper."],
    ["Isolde keeps Dusk."],
  ]
  expect tab.is_visible("Flint stays with you")
    and tab.is_visible("Your second choice, worth 7 points.")
}
