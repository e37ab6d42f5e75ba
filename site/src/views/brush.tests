import test_tabs { css }
import ../helpers { final_scores, labels, open_game, play_round, ring_and_skip }
import ../rules/session { Plan, Session }
import ../rules/level { Level }

with test_tabs

test "only one animal has a glamour, in only one talent" {
  tab = open_game(Session { number: 7 })
  groomed = css(".held[aria-label*=glamour]")
  tab.click("Fire")
  tab.click("Herb")
  expect tab.name_of(groomed)
    == "You, with Drizzle the toad: 2 Storm, 1 Tide, and a glamour of 2 Herb"
  expect tab.count(css(".held .glamour.talent-herb")) == 2

  tab.type("Animal to groom", "Echo (Kofi's)")
  expect tab.name_of(groomed).starts_with("Kofi, with Echo")
  tab.click(css(".held[aria-label^=Mei]"))
  expect tab.name_of(groomed).starts_with("Mei, with Cinder")
  expect tab.has_text(css(".brush p"), "2 extra Herb stars on Cinder")

  tab.click("Herb")
  expect tab.count(groomed) == 0
}

// Bram would keep Pepper, but Fire makes him point at the player, which closes a ring through Mei.
test "a glamour wins an animal that was out of reach" {
  (is_groomed, won) = each((false, "Neap"), (true, "Flint"))
  tab = open_game(Session { number: 7 }, has_sound: true)
  play_round(tab)
  if is_groomed { tab.click("Fire") }
  play_round(tab)
  expect labels(tab, ".parchment .figurine", "")[1].starts_with(won)
}

test "a glamour scores nothing, and is gone by the next round" {
  tab = open_game(Session { number: 7 }, has_sound: true)
  tab.type("Animal to groom", "Cinder (Mei's)")
  tab.click("Fire")
  expect tab.texts(css(".worth"))[0] == "+7"
  play_round(tab)
  expect tab.texts(css(".total strong")) == ["7"]
  expect tab.count(css(".glamour")) == 0 and tab.count(css(".pots [aria-pressed=true]")) == 0
}

test "at Novice, no rival grooms" {
  set_time_limit(2m)
  tab = open_game(Session { number: 7 })
  for _ in 0..5 {
    expect tab.count(css(".news, .aura, .wary")) == 0
    play_round(tab)
  }

  expect final_scores(tab) == "30 26 29 30 28 31"
}

test "at Master, trying a glamour is free, and the bell spends it" {
  set_time_limit(2m)
  tab = open_game(Session { number: 7, level: :master })
  for talent in ["Fire", "Herb", "Moon", "Song", "Song"] { tab.click(talent) }
  expect tab.texts(css(".allowance")) == ["3 glamours left."]
  play_round(tab)
  tab.click("Fire")
  expect tab.texts(css(".allowance")) == ["3 glamours left."]
  ring_and_skip(tab)
  expect tab.texts(css(".allowance")) == ["2 glamours left."]
}

test "there's no fourth glamour at Master, even if the save asks for one" {
  (level, is_spent) = each((Level.novice, false), (Level.master, true))
  fire = Plan { glamour: :fire }
  tab = open_game(Session { number: 7, level, played: [fire, fire, fire], plan: fire })
  expect tab.is_disabled("Fire") == is_spent and tab.is_disabled("Animal to groom") == is_spent
  expect tab.has_text(css(".brush p"), "No glamours left. You can't groom again") == is_spent
  expect tab.count(css(".allowance")) == (if is_spent { 1 } else { 0 })
  for selector in [".brush-mark", ".pots [aria-pressed=true]", ".held[aria-label*='a glamour']"] {
    expect tab.count(css(selector)) == (if is_spent { 0 } else { 1 })
  }
}

test "the brush can't be moved to the animal that a rival groomed, and the page says why" {
  tab = open_game(Session { number: 7, level: :master })
  expect tab.texts(css(".news"))
    == ["Bram gave Shanty a Herb glamour. You can't groom Shanty, since an animal wears only one."]
  expect tab.texts(css("option:disabled")) == ["Shanty (Bram's)"]

  tab.click("Fire")
  tab.click(css(".held[aria-label^=Bram]"))
  expect tab.name_of(css(".held:has(.star.glamour):has(.aura:not(.rivals))"))
    == "You, with Drizzle the toad: 2 Storm, 1 Tide, and a glamour of 2 Fire"
  expect tab.name_of(css(".held:has(.star.bait):has(.aura.rivals)"))
    == "Bram, with Shanty the hare: 2 Tide, 1 Song, and Bram's glamour of 2 Herb"
}

test "a save that has the brush on a rival's glamour shows just the rival's" {
  tab = open_game(Session { number: 7, level: :master, plan: Plan { brushed: 1, glamour: :fire } })
  expect tab.count(css(".aura")) == 1 and tab.count(css(".held .bait.talent-herb")) == 2
  expect tab.is_disabled("Fire") and tab.has_text(css(".brush p"), "Choose another animal")
  tab.type("Animal to groom", "Echo (Kofi's)")
  expect tab.count(css(".aura")) == 2 and not tab.is_disabled("Fire")
}
