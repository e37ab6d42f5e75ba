// Helpers that lift a card and carry it, in each of the ways that a player can.
import test_tabs { BoundingBox, BrowserTab, css, wait }

// The ways to lift a card. After the first three, the arrow keys move it.
pub table Way | is_by_touch: Bool | is_drag: Bool {
  space       | false             | false
  click       | false             | false
  tap         | true              | false
  mouse       | false             | true
  finger      | true              | true
}

// Returns the six positions, from the hand's own corner. No card may be lifted yet.
pub fn slots_in(tab: BrowserTab) -> List<BoundingBox> {
  hand = tab.bounding_box(css(".hand"))
  tab.bounding_boxes(css(".choice"))
    .map(box => BoundingBox { ..box, x: box.x - hand.x, y: box.y - hand.y })
}

// Puts the mouse or the finger that's dragging this far right of a position's middle.
pub fn drag_to(tab: BrowserTab, way: Way, slot: BoundingBox, aside: F64 = 0.0) {
  (x, y) = (slot.x + slot.width / 2.0 + aside, slot.y + slot.height / 2.0)
  if way == :finger {
    tab.finger_move(css(".hand"), x, y)
  } else {
    tab.point_at(css(".hand"), x, y)
  }
}

// Lifts the card at one position and takes it to another, without putting it down. The first is 0.
pub fn carry(tab: BrowserTab, way: Way, from: Int, to: Int) {
  (slots, handle) = (slots_in(tab), css(".hand li:nth-child({from + 1}) button"))
  match way {
    :space => tab.press_in(handle, "space")
    :click => tab.click(handle)
    :tap => tab.tap(handle)
    :mouse => {
      drag_to(tab, way, slots[from])
      tab.pointer_down()
      drag_to(tab, way, slots[from], aside: 10.0)
    }
    :finger => {
      slot = slots[from]
      tab.finger_down(css(".hand"), slot.x + slot.width / 2.0, slot.y + slot.height / 2.0)
      wait(0.6s)
    }
  }

  if way.is_drag {
    drag_to(tab, way, slots[to])
  } else {
    for _ in 0..(to - from).abs() {
      tab.press(if to < from { "left" } else { "right" })
    }
  }

  wait(0.5s)
}

pub fn has_lifted_card(tab: BrowserTab) -> Bool { tab.count(css(".hand [aria-pressed=true]")) > 0 }
