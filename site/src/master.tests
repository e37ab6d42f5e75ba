// Whole games at Master, with answers that the owner worked out.
import test_tabs { BrowserTab, css }
import ./cast { name_of }
import ./helpers {
  final_scores, is_holding, marked_wary, notebook_row, open_game, play_round, ring_and_skip,
}
import ./rules/seats { all_seats }
import ./rules/session { Plan, Session }

with test_tabs

fn text_of(tab: BrowserTab, selector: Str) -> Text { tab.texts(css(selector)).join(" | ") }

fn chance_of(tab: BrowserTab, animal: Str) -> Text {
  text_of(tab, ".choice:has([aria-label^={animal}]) .odds")
}

// The animals are in the order of the seats.
fn expect_animals(tab: BrowserTab, animals: [Str]) {
  for seat in all_seats { expect is_holding(tab, name_of(seat), animals[seat]) }
}

test "a rival grooms" {
  set_time_limit(2m)
  tab = open_game(Session { number: 7, level: :master })
  expect tab.has_text(css(".news"), "Bram gave Shanty a Herb glamour. You can't groom Shanty")
  expect notebook_row(tab, 0) == "25% yes 25% 25% 25% yes"

  ring_and_skip(tab)
  expect_animals(tab, ["Cinder", "Tango", "Drizzle", "Echo", "Shanty", "Bubble"])
  expect marked_wary(tab) == ["Mei"] and text_of(tab, ".allowance") == "3 glamours left."
  expect tab.count(css(".verdict")) == 0

  for grown in ["Tamsin has", "Isolde has", "Nobody", "Nobody"] {
    tab.click("Next round")
    ring_and_skip(tab)
    expect text_of(tab, ".grown-wary").starts_with(grown)
  }

  tab.click("See the scores")
  expect final_scores(tab) == "25 28 28 25 26 26"
}

test "the wary aren't fooled" {
  set_time_limit(2m)
  tab = open_game(Session { number: 7, level: :master })
  tab.click("Fire")
  play_round(tab)
  expect marked_wary(tab) == ["Isolde", "Mei"]
  expect tab.has_text(css(".news"), "Isolde gave Pearl a Herb glamour.")
  expect chance_of(tab, "Flint") == "54% chance"
  tab.click("Moon")
  expect chance_of(tab, "Flint") == "66% chance"
  expect tab.has_text(
    css(".brush p"),
    "Rivals see 2 extra Moon stars on Neap, unless they're wary.",
  )

  ring_and_skip(tab)
  expect_animals(tab, ["Neap", "Pepper", "Rumble", "Flint", "Sorrel", "Pearl"])
  expect text_of(tab, ".grown-wary") == "Tamsin has grown wary."
  expect text_of(tab, ".allowance") == "1 glamour left."
  expect text_of(tab, ".verdict") == "You'd have had the same without your glamour."
}

test "the last glamour" {
  set_time_limit(2m)
  played: List<Plan> = [Plan { glamour: :fire }, Plan { glamour: :moon }]
  tab = open_game(Session { number: 7, level: :master, played })
  expect tab.has_text(css(".news"), "Kofi gave Flicker a Tide glamour.")
  expect chance_of(tab, "Flicker") == "0% chance"
  tab.click("Storm")
  expect chance_of(tab, "Flicker") == "100% chance"

  ring_and_skip(tab)
  expect tab.is_visible("Flicker is yours!")
    and text_of(tab, ".grown-wary") == "Kofi has grown wary."
  tab.click("Next round")
  for _ in 0..2 {
    expect tab.is_disabled("Storm")
    tab.reload()
    expect tab.count(css(".pots button:disabled")) == 6
    expect text_of(tab, ".allowance") == "No glamours left."
    play_round(tab)
  }

  expect final_scores(tab) == "30 28 30 24 29 22" and tab.is_visible("You and Isolde share the day")
  expect text_of(tab, ".deal strong") == "deal 7 at Master"
  tab.click("Retry this deal")
  expect text_of(tab, ".allowance") == "3 glamours left." and marked_wary(tab).is_empty()
}

test "a rival doesn't groom" {
  tab = open_game(Session { number: 3, level: :master })
  expect text_of(tab, ".news") == "Bram didn't groom this round." and tab.count(css(".aura")) == 0
  expect notebook_row(tab, 0) == "yes no no yes no yes"
  brought = tab.texts(css(".held .card-name"))
  tab.type("Animal to groom", "Vesper (Bram's)")
  tab.click("Song")

  ring_and_skip(tab)
  for seat in all_seats { expect is_holding(tab, name_of(seat), brought[seat]) }
  expect marked_wary(tab) == ["Bram"]
}

test "a rival tempts you" {
  tab = open_game(Session { number: 10, level: :master })
  expect text_of(tab, ".line:has(.rumor) h3") == "Song"
  expect tab.has_text(css(".news"), "Bram gave Sorrel a Song glamour.")
  expect tab.texts(css(".hand .card-name"))[5] == "Sorrel" and tab.texts(css(".worth"))[5] == "+0"

  ring_and_skip(tab)
  expect_animals(tab, ["Simmer", "Sorrel", "Lullaby", "Bellows", "Reed", "Cress"])
  expect marked_wary(tab).is_empty()
    and text_of(tab, ".grown-wary") == "Nobody grew wary this round."
}

test "a rival grows wary after the last round" {
  set_time_limit(2m)
  tab = open_game(Session { number: 1, level: :master })
  for _ in 0..4 { play_round(tab) }
  expect tab.is_visible("Round 5 of 5") and marked_wary(tab) == ["Bram", "Tamsin"]

  ring_and_skip(tab)
  expect text_of(tab, ".grown-wary") == "Kofi has grown wary."
  expect text_of(tab, ".allowance") == "3 glamours left."
  expect marked_wary(tab) == ["Bram", "Kofi", "Tamsin"]
  tab.click("See the scores")
  expect tab.is_visible("Bram wins the day")
  expect tab.is_visible("Your household comes second, with 30 points.")
}
