// Closing a rack by the switch on its card.
import shading { vec2 }
import test_tabs { BrowserTab, css, wait }
import ./helpers/controls { choose_layout, flip, open_rack_card, run_dry, run_trial }
import ./helpers/figures { counts_at, pairs_and_strays, racks_left, takings }
import ./helpers/hands { finger_tap, tap_in_hall }
import ./helpers/picture { color_in_hall, has_hue, is_floor, redraw }
import ./helpers/plans { starter_racks }
import ./helpers/records { lay_out_entry, read_book }
import ./helpers/tabs { open_paused, open_with_gpu, reload, view_in }
import ./plan/layouts

with test_tabs

const first_rack = (54, 11)

fn is_closed(tab: BrowserTab, place: (Int, Int)) -> Bool {
  open_rack_card(tab, place)
  tab.is_checked("Closed")
}

fn closed_racks(tab: BrowserTab) -> List<(Int, Int)> {
  starter_racks.filter(place => is_closed(tab, place))
}

test "closing a rack moves no sock and changes no count, and once it's open it works as before" {
  set_time_limit(5m)
  tab = open_paused()
  flip(tab, first_rack)
  expect closed_racks(tab) == [first_rack]
  expect counts_at(tab, first_rack) == (115, 946) and tab.count(css(".pegs li")) == 6
  expect pairs_and_strays(tab) == (609, 229) and racks_left(tab) == 13
  expect tab.has_text(css(".panel"), "A closed rack hangs no more socks.")

  tab.click("Undo")
  expect not tab.is_checked("Closed") and tab.is_disabled("Undo")
  tab.click("Redo")
  expect tab.is_checked("Closed")
  tab.click("Closed")
  run_dry(tab)
  expect pairs_and_strays(tab) == (13_246, 23_508)
  expect counts_at(tab, first_rack) == (2822, 27_222)
}

test "while the belts run, a closed rack counts only the twins that come for its socks" {
  set_time_limit(5m)
  tab = open_paused()
  flip(tab, first_rack)
  tab.click("20×")
  wait(5s)
  tab.click("Pause")
  expect counts_at(tab, first_rack) == (115 + 6, 946 + 6) and tab.count(css(".pegs li")) == 0
}

test "a trial runs with a rack closed, and the book keeps those belts apart and brings them back" {
  set_time_limit(5m)
  tab = open_paused()
  expect run_trial(tab) == "16,515"
  flip(tab, first_rack)
  expect tab.is_visible("The belts have changed since this trial.")
  expect run_trial(tab) == "15,820"
  expect tab.texts(css(".totals")) == ["12,545 pairs and 24,910 strays in all."]
  expect (takings(tab)[0], takings(tab)[4]) == (0, 3239)
  expect read_book(tab) == ["16,515 No rosette, 7 racks", "15,820 No rosette, 7 racks"]

  reload(tab)
  tab.click("Record book")
  expect tab.count(css(".barrier")) == 1 == tab.count(css(".book li:last-child .barrier"))
  expect tab.attribute(css(".book li:last-child .sketch"), "aria-label")
    == "A ring with 5 loops and 1 closed rack"
  tab.press("escape")
  wait(1s)
  lay_out_entry(tab, "first")
  expect closed_racks(tab).is_empty()
  lay_out_entry(tab, "second")
  expect closed_racks(tab) == [first_rack]
}

test "a rack is still closed after a reload, and has been since the load began" {
  set_time_limit(5m)
  tab = open_paused()
  flip(tab, first_rack)
  reload(tab)
  expect counts_at(tab, first_rack) == (0, 0) and tab.count(css(".pegs li")) == 0
  expect tab.is_checked("Closed") and pairs_and_strays(tab) == (554, 206)
  tab.click("Closed")
  run_dry(tab)
  expect pairs_and_strays(tab) == (13_166, 23_668)
  expect counts_at(tab, first_rack) == (2704, 26_364)
}

test "a closed rack counts in the book's fewest racks, and Undo brings an erased one back closed" {
  set_time_limit(5m)
  tab = open_paused()
  flip(tab, (120, 106))
  expect run_trial(tab) == "16,239"
  for key in ["escape", "e"] { tab.press(key) }
  tap_in_hall(tab, vec2(120.0, 106.0))
  expect run_trial(tab) == "16,239"
  expect read_book(tab) == ["16,239 No rosette, 6 racks", "16,239 No rosette, 7 racks"]
  tab.click("Undo")
  wait(300ms)
  expect closed_racks(tab) == [(120, 106)]
}

test "closed racks stay closed through a new load, and a layout from the menu opens them" {
  set_time_limit(5m)
  tab = open_paused()
  for place in starter_racks { flip(tab, place) }
  for button in ["Start over", "A new load of socks", "Throw it away"] { tab.click(button) }
  wait(1s)
  expect closed_racks(tab) == starter_racks
  run_dry(tab)
  expect pairs_and_strays(tab) == (0, 50_000)
  choose_layout(tab, "A few loops")
  wait(300ms)
  expect closed_racks(tab).is_empty()
}

test "the keyboard reaches the switch and works it, and the shortcuts still work from there" {
  set_time_limit(2m)
  tab = open_paused()

  // This takes the crosshair to the rack at (126, 75).
  for key in ["tab", "right", "down", "down", "down", "down", "enter"] { tab.press(key) }
  for _ in 0..6 {
    if not tab.is_focused("Closed") { tab.press("tab") }
  }

  for (key, is_on) in [
    ("space", true), ("enter", false), ("ctrl+z", true), ("space", false), ("enter", true),
  ] {
    tab.press(key)
    expect tab.is_checked("Closed") == is_on and tab.is_focused("Closed")
  }

  tab.press("t")
  expect tab.is_visible("Belts on trial") and closed_racks(tab) == [(126, 75)]
}

test "on a phone, a finger opens a rack's card without closing it, and then works the switch" {
  set_time_limit(2m)
  window = each((320, 568), (390, 800), (568, 320))
  tab = open_paused(window: window, has_touch: true)
  tab.tap("Close")
  finger_tap(tab, view_in(window).on_page(vec2(126.0, 75.0)))
  for is_on in [false, true, false] {
    // The page would take a quick tap in the same place for a double press.
    wait(1s)
    expect tab.is_checked("Closed") == is_on and not tab.overflows_horizontally(css(".panel"))
    tab.tap("Closed")
  }
}

// The racks that have light and red stripes, by turns, along the line that a barrier would take.
fn barred_racks(tab: BrowserTab) -> List<Int> {
  redraw(tab)
  plan = layouts.starter()
  List.filled_by(7, k => k).filter(k => {
    center = plan.spot(plan.racks[k]).at
    [-3, -2, -1, 0, 1, 2, 3].all(stripe => {
      seen = color_in_hall(tab, center + vec2(1.34, -1.34) * F32(stripe))
      if stripe % 2 == 0 { is_floor(seen) } else { has_hue(seen, :red) }
    })
  })
}

test "a striped barrier lies across a closed rack, until it's opened" {
  set_time_limit(10m)
  tab = open_with_gpu()
  for place in [first_rack, (120, 106)] { flip(tab, place) }
  tab.press("escape")
  tab.hover("Trial")
  expect barred_racks(tab) == [0, 6]
  tab.click("Undo")
  wait(100ms)
  expect barred_racks(tab) == [0]
}
