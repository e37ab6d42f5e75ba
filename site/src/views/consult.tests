import test_tabs { BrowserTab, css }
import ../helpers { notebook_row, open_game, ring_and_skip }
import ../rules/level { Level }
import ../rules/session { Session }

with test_tabs

fn top_of(tab: BrowserTab, selector: Str) -> F64 { tab.bounding_box(css(selector)).y }

test "on a phone, the list and the notebook open between the talents and the bell" {
  set_time_limit(2m)
  (level, bram) =
    each((Level.novice, "40% yes 40% 40% 40% 40%"), (Level.master, "25% yes 25% 25% 25% yes"))
  (width, height) = each((320, 700), (932, 430))
  tab = open_game(Session { number: 7, level })
  tab.resize(width, height)
  for (button, panel) in [
    ("Your list", ".consult .parchment"),
    ("Your notebook", ".consult .notebook"),
  ] {
    tab.click(css("button", text: button))
    tab.click("Fire")
    expect top_of(tab, ".pots") < top_of(tab, panel) < top_of(tab, ".planning .gilded")
    expect tab.count(css(".consult > section")) == 1 and not tab.overflows_horizontally(css("html"))
  }

  expect notebook_row(tab, 0) == bram
  expect not tab.is_visible("Your secret list")
  tab.click(css("button", text: "Your notebook"))
  expect tab.count(css(".consult > section")) == 0

  ring_and_skip(tab)
  expect tab.is_visible("Your secret list") and tab.is_visible(css(".notebook"))
}

test "a wide screen has both beside the circle, and no buttons for them" {
  tab = open_game(Session { number: 7 })
  tab.resize(1130, 600)
  expect tab.is_visible("Your secret list") and tab.is_visible(css(".notebook"))
  expect not tab.is_visible(css(".consult"))
}
