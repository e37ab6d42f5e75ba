import test_tabs { BrowserTab, css, wait }
import ../cast { name_of }
import ../helpers { arrows, open_game, play_round, ring_and_skip }
import ../rules/seats { all_seats, rival_seats }
import ../rules/session { Plan, Session }

with test_tabs

// The chances come from a separate program, which tried every suspected list on deal 7.
test "the hunches follow the glamour" {
  tab = open_game(Session { number: 7 })
  expect arrows(tab, "wish") == ["You → Mei"]
  expect arrows(tab, "hunch")
    == ["Bram → Bram", "Isolde → Mei", "Kofi → Mei", "Mei → You", "Tamsin → You"]
  expect tab.texts(css(".likelihood")) == ["40%", "27%", "27%", "25%", "25%"]
  tab.click("Herb")
  expect arrows(tab, "hunch")
    == ["Bram → You", "Isolde → You", "Kofi → You", "Mei → You", "Tamsin → You"]
  expect tab.texts(css(".likelihood")) == ["43%", "65%", "65%", "43%", "65%"]
}

// Returns how many pixels apart two elements' boxes are, which is negative if they overlap.
fn gap(tab: BrowserTab, one: Str, other: Str) -> F64 {
  (a, b) = (tab.bounding_box(css(one)), tab.bounding_box(css(other)))
  across = max(a.x - b.x - b.width, b.x - a.x - a.width)
  down = max(a.y - b.y - b.height, b.y - a.y - a.height)
  max(across, down)
}

// In this round, Kofi's arrow crosses Mei's.
test "a hunch's percentage touches its own rival's name, and no other's arrow, card or percentage" {
  set_time_limit(2m)
  (width, height) = each((1130, 600), (320, 700))
  tab = open_game(Session { number: 7, level: :master, played: [Plan { glamour: :fire }] })
  tab.resize(width, height)
  wait(1s)
  expect tab.texts(css("[aria-label='Mei → You, 43% chance']")) == ["43%"]
  expect gap(tab, ".likelihood[aria-label^=Mei]", ".arrow[aria-label^=Kofi]") > 0.0

  for rival in rival_seats {
    own = ".likelihood[aria-label^={name_of(rival)}]"
    name = ".sitter:nth-child({rival + 1} of .sitter) .name-tag"
    expect tab.texts(css("{name} + text")) == [name_of(rival)] and gap(tab, own, name).abs() < 2.0
    expect gap(tab, own, ".legend") > 0.0
    for seat in all_seats {
      expect gap(tab, own, ".held[aria-label^={name_of(seat)}]") > 0.0
      if seat > rival {
        expect gap(tab, own, ".likelihood[aria-label^={name_of(seat)}]") > 2.0
      }
    }
  }
}

test "the odds under the cards are exact" {
  (is_groomed, exact) = each((false, [45, 16, 0, 7, 0, 32]), (true, [48, 52, 0, 0, 0, 0]))
  tab = open_game(Session { number: 7 }, has_sound: true)
  play_round(tab)
  if is_groomed { tab.click("Fire") }
  shown = tab.texts(css(".odds")).filter_map(text => text.cut('%').0.to_int())
  expect shown == exact
}

test "an animal that the player goes on to win wasn't given no chance" {
  tab = open_game(Session { number: 13596 }, has_sound: true)
  play_round(tab)
  chances = Map.of(
    tab.texts(css(".hand .card-name")),
    name => (name, tab.texts(css(".choice:has([aria-label^={name}]) .odds"))),
  )
  ring_and_skip(tab)
  expect chances.get(tab.texts(css(".prize .card-name"))[0]) == ["1% chance"]
}
