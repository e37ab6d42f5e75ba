// What the page shows and plays while a card is lifted.
import test_tabs { BoundingBox, BrowserTab, css, open_blank_tab, wait }

with test_tabs

fn open_deal_7(width: Int, height: Int, is_touched: Bool) -> BrowserTab {
  tab = open_blank_tab()
  if is_touched { tab.add_touch_screen() }
  tab.resize(width, height)
  tab.store(:local, "muted", "true")
  tab.store(:local, "session", `{"number":7}`)
  tab.visit("/")
  tab
}

fn scroll_down(tab: BrowserTab, pixels: F64) {
  tab.scroll_by(css("body"), 0.0, pixels)
  wait(1s)
}

fn box_of(tab: BrowserTab, name: Str) -> BoundingBox {
  tab.bounding_box(css(".choice:has([aria-label^={name}])"))
}

fn is_at(box: BoundingBox, x: F64, y: F64) -> Bool { (box.x - x).hypot(box.y - y) < 1.0 }

test "on a scrolled phone, a dragged card stays under the finger" {
  set_time_limit(2m)
  tab = open_deal_7(360, 700, true)
  scroll_down(tab, 2000.0)
  (from, to) = (box_of(tab, "Cinder"), box_of(tab, "Drizzle"))
  left = from.x - tab.bounding_box(css(".hand")).x
  tab.finger_down(css(".hand"), left + 45.0, 60.0)
  wait(1s)
  for quarters in 1..=4 {
    across = (to.x - from.x) * F64(quarters) / 4.0
    tab.finger_move(css(".hand"), left + 45.0 + across, 60.0)
    wait(0.3s)
    expect is_at(box_of(tab, "Cinder"), from.x + across, from.y)
  }

  tab.finger_up()
  expect tab.texts(css(".hand .card-name"))
    == ["Tango", "Drizzle", "Cinder", "Echo", "Shanty", "Bubble"]
}

test "on a scrolled phone, two taps move a card" {
  set_time_limit(2m)
  tab = open_deal_7(390, 844, true)
  scroll_down(tab, 309.0)
  tab.tap("Move Shanty")
  wait(1s)
  tab.tap("Move Tango")
  for _ in 0..2 {
    expect tab.texts(css(".hand .card-name"))
      == ["Cinder", "Shanty", "Tango", "Drizzle", "Echo", "Bubble"]
    tab.reload()
  }
}

test "on a scrolled page, a card that the keys lift stays in the row" {
  set_time_limit(2m)
  tab = open_deal_7(1024, 700, false)
  scroll_down(tab, 2000.0)
  before = box_of(tab, "Cinder")
  tab.press_in("Move Cinder", "space")
  wait(1s)
  expect is_at(box_of(tab, "Cinder"), before.x, box_of(tab, "Tango").y)
}
