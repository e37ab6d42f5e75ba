import json
import test_tabs { BrowserTab, css, open_blank_tab }
import ./cast { Apprentice, name_of }
import ./rules/seats { all_seats }
import ./rules/session { Session }

// With no sound, a test can ring the bell and stay in the simulated browser, which is quicker.
pub fn open_game(
  saved: Session,
  has_sound: Bool = false,
  size: (Int, Int)? = none,
  has_touch: Bool = false,
) -> BrowserTab {
  tab = open_blank_tab()
  if has_touch { tab.add_touch_screen() }
  if size is some((width, height)) { tab.resize(width, height) }
  if not has_sound { tab.store(:local, "muted", "true") }
  load(tab, json.encode(saved))
  tab
}

// Loads the page afresh from a save's text, which may be old or damaged.
pub fn load(tab: BrowserTab, save: Str) {
  tab.store(:local, "session", save)
  tab.visit("/")
}

pub fn saved_in(tab: BrowserTab) -> Session {
  json.decode<Session>(tab.stored(:local, "session") else "")
}

pub fn is_holding(tab: BrowserTab, holder: Str, animal: Str) -> Bool {
  tab.count(css(".held[aria-label^='{holder}, with {animal} the']")) == 1
}

// Returns what a screen reader calls each of the elements.
pub fn labels(tab: BrowserTab, parent: Str, child: Str) -> List<Text> {
  List.filled_by(
    tab.count(css("{parent}{child}")),
    at => tab.name_of(css("{parent}:nth-of-type({at + 1}){child}")),
  )
}

pub fn ring_and_skip(tab: BrowserTab) {
  tab.click("Ring the bell")
  tab.click("Skip to the end")
}

// Presses Next round or See the scores, whichever is there.
pub fn move_on(tab: BrowserTab) { tab.click(css(".outcome .gilded")) }

pub fn play_round(tab: BrowserTab) {
  ring_and_skip(tab)
  move_on(tab)
}

// Returns the score, and then the line about the place if there is one.
pub fn score_and_place(tab: BrowserTab) -> Text {
  (tab.texts(css(".total strong")) + tab.texts(css(".place-range"))).join(", ")
}

// Returns the scores on the last screen, in the order of the seats.
pub fn final_scores(tab: BrowserTab) -> Text {
  entrants = tab.texts(css(".entrant"))
  points = tab.texts(css(".score"))
  all_seats
    .filter_map(seat => entrants.find_where(entrant => entrant.ends_with(name_of(seat))))
    .map(row => points[row])
    .join(" ")
}

// Bram's row is 0.
pub fn notebook_row(tab: BrowserTab, number: Int) -> Text {
  tab.texts(css(".notebook .chance")).chunks(6).list()[number].join(" ")
}

// Returns each rumor that the notebook marks, as in "Bram Tide", by its row and its column.
pub fn marked_rumors(tab: BrowserTab) -> List<Text> {
  var marked = List<Text>()
  for row, rival in tab.texts(css(".rival b")) {
    for column, heading in tab.texts(css(".notebook thead th")) {
      cell = ".notebook tbody tr:nth-of-type({row + 1}) > :nth-child({column + 1})"
      if tab.texts(css("{cell} .rumor")) == ["rumor"] { marked.push("{rival} {heading}") }
    }
  }

  marked
}

// Returns who is marked as wary, and expects the circle and the notebook to agree.
pub fn marked_wary(tab: BrowserTab) -> List<Text> {
  marked = tab.texts(css(".rival:has(.wary) b"))
  expect tab.texts(css(".sitter:has(.wary) .name-tag + text")) == marked
  marked
}

// Returns the arrows of one kind that are drawn, in the order of the seats that they start from.
pub fn arrows(tab: BrowserTab, kind: Str) -> List<Text> {
  targets = Apprentice.all.map(who => css(".arrow.{kind}[aria-label^='{who.label} ']"))
  targets.filter(target => tab.count(target) > 0).map(target => tab.name_of(target))
}
