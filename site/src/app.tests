import test_tabs { BrowserTab, css, open_tab, role, wait }
import ./cast { Apprentice }
import ./helpers { is_holding, move_on, open_game, ring_and_skip }
import ./rules/level { Level }
import ./rules/session { Plan, Session }

with test_tabs

test "README.md's example goes as it says" {
  set_time_limit(2m)
  tab = open_tab("/")
  tab.click("To the circle")
  tab.click("New game")
  tab.type("Deal number", "7")
  tab.click("Deal")
  expect is_holding(tab, "You", "Drizzle")
    and tab.texts(css(".line h3")) == ["Fire", "Moon", "Storm"]
  expect first_choice(tab) == ["Cinder", "+7", "54% chance"]

  ring_and_skip(tab)
  expect tab.has_text(css(".chronicle li:first-child"), "You, Mei and Tamsin swap in a ring.")
  expect tab.is_visible("Cinder is yours!")
    and tab.is_visible("You're between first and fourth so far.")

  tab.click("Next round")
  expect is_holding(tab, "You", "Neap") and first_choice(tab) == ["Flint", "+8", "45% chance"]
  tab.click("Fire")
  expect first_choice(tab) == ["Flint", "+8", "48% chance"]

  ring_and_skip(tab)
  expect tab.is_visible("Flint is yours!")
    and tab.is_visible("Without your glamour, you'd have had Neap.")
}

fn first_choice(tab: BrowserTab) -> List<Text> {
  tab.texts(css(".hand li:first-child :is(.card-name, .worth, .odds)"))
}

test "everyone is dealt a card, which shows its stars" {
  tab = open_game(Session { number: 7 })
  expect tab.count(css(".held")) == 6
  expect is_holding(tab, "You", "Drizzle") and is_holding(tab, "Tamsin", "Bubble")
  drizzle = "[aria-label='You, with Drizzle the toad: 2 Storm, 1 Tide']"
  expect tab.count(css("{drizzle} .star.talent-storm")) == 2
  expect tab.count(css("{drizzle} .star.talent-tide")) == 1
}

test "every screen fits a phone, and the bell brings the circle into view" {
  set_time_limit(2m)
  tab = open_game(Session { number: 7, level: each(Level.novice, :master) })
  tab.resize(360, 700)
  for _ in 0..5 {
    expect not tab.overflows_horizontally(css("html"))
    tab.click("Ring the bell")
    wait(1s)
    expect tab.bounding_box(css(".circle")).y >= 0.0
    tab.click("Skip to the end")
    expect not tab.overflows_horizontally(css("html"))
    move_on(tab)
  }

  expect not tab.overflows_horizontally(css("html"))
}

fn bottom_of(tab: BrowserTab, selector: Str) -> F64 {
  box = tab.bounding_box(css(selector))
  box.y + box.height
}

test "on a short screen, the page's background goes all round the board, which fits 1130 by 600" {
  set_time_limit(2m)
  now = Session { number: 7, level: each(Level.novice, :master), played: [Plan {}, Plan {}] }
  tab = open_game(Session { ..now, is_reviewing: each(false, true) })
  for (width, height) in [(1130, 600), (1130, 450), (1280, 752), (1600, 896)] {
    tab.resize(width, height)
    expect bottom_of(tab, ".desk") < bottom_of(tab, "body")
    for panel in [".parchment", ".notebook"] {
      expect bottom_of(tab, panel) < tab.bounding_box(css(".desk")).y
    }
  }

  tab.resize(1130, 600)
  expect tab.bounding_box(css("body")).height == 600.0
}

// Presses Tab until the focus has been all round the page, and returns the tooltips that appeared.
fn tips_by_keyboard(tab: BrowserTab) -> List<Text> {
  var tips = List<Text>()
  tab.press_in("How to play", "tab")
  while not tab.is_focused("How to play") {
    wait(0.4s)
    tips.extend(tab.texts(role(:tooltip)))
    tab.press("tab")
  }

  tips
}

test "the keyboard can find out what stars a rival's animal has" {
  tab = open_game(Session { number: 7, played: [Plan {}] })
  expect tips_by_keyboard(tab).has("Drizzle the toad: 2 Storm, 1 Tide")
}

test "whatever a tooltip says can be reached by Tab, or is on a card in the circle or in the guide" {
  set_time_limit(2m)
  tab = open_game(
    each(
      Session { number: 58, played: [Plan {}] },
      Session { number: 58, played: [Plan { glamour: :fire }], is_reviewing: true },
      Session { number: 58, played: List.filled(5, Plan {}) },
      Session { number: 7, level: :master, played: [Plan { glamour: :fire }], is_reviewing: true },
    )
  )
  var told = tips_by_keyboard(tab)
  for who in Apprentice.all {
    card = css(".held[aria-label^={who.label}]")
    if tab.count(card) > 0 {
      told.push(tab.name_of(card).replace("{who.label}, with ", ""))
    }
  }

  tab.press("enter")
  for paragraph in tab.texts(css("dialog p")) {
    for sentence in paragraph.split('.') { told.push(sentence.trim()) }
  }

  untold = "[data-tip]" + told.map(text => ":not([data-tip=\"{text}\"])").join("")
  expect tab.count(css("[data-tip]")) > 0
  expect tab.count(css(untold)) == 0
}

test "Tab goes straight to a new round's controls" {
  tab = open_game(Session { number: 7, played: [Plan {}], is_reviewing: true })
  tab.press_in("Next round", "enter")
  tab.press("tab")
  expect tab.is_focused("Animal to groom")
}
