// What the racks' cards count, through a load and after it.
import shading { vec2 }
import test_tabs { BrowserTab, css, wait }
import ./helpers/plans { starter_racks }
import ./looking { choose_layout, open_paused, opening_view, reload, run_trial, tap_in_hall }
import ./plan/layouts

with test_tabs

fn number_in(text: Str) -> Int { text.replace(",", "").to_int() else panic("not a number") }

// Taps a rack, and reads the pairs and the socks from its card. The closing notice stands over the
// middle of the ring, so that's moved to the left by two tenths of the window.
pub fn counts_at(tab: BrowserTab, place: (Int, Int)) -> (Int, Int) {
  presses = if place.0 > 80 { 2 } else { 0 }
  tab.press("escape")
  for _ in 0..presses { tab.press_in(css("canvas"), "shift+right") }
  tap_in_hall(tab, vec2(F32(place.0) - F32(presses) * 144.0 / opening_view.scale(), F32(place.1)))
  line = tab.texts(css(".panel p"))[1]
  ["It", "has", "made", pairs, "pairs", "from", socks, "socks."] =
    line.words().list() else panic("the card says {line}")
  (number_in(pairs), number_in(socks))
}

fn starter_counts(tab: BrowserTab) -> List<(Int, Int)> {
  starter_racks.map(place => counts_at(tab, place))
}

fn quilt_pairs(tab: BrowserTab) -> Int { number_in(tab.texts(css(".equation strong"))[0]) }

// Leaves the page paused.
pub fn run_dry(tab: BrowserTab) {
  tab.set_frame_rate(4)
  tab.click("20×")
  wait(80s)
  tab.click("Pause")
  expect tab.is_visible("The belts have run dry")
}

test "a rack's card keeps its counts when the belts run dry, and when the strays are tipped back" {
  set_time_limit(5m)
  tab = open_paused()
  opening = starter_counts(tab)
  expect opening[0] == (115, 946) and opening.sum(it => it.0) == 609

  run_dry(tab)
  dry = starter_counts(tab)
  expect dry == [
    (2822, 27_222), (2673, 28_582), (2264, 9940), (2166, 32_632), (2215, 32_339), (911, 19_929),
    (195, 41_438),
  ]

  expect tab.texts(css(".label strong")) == ["0", "13,246", "23,508"]
  for place in starter_racks {
    _ = counts_at(tab, place)
    expect tab.count(css(".pegs")) == 1 and tab.count(css(".pegs li")) == 0
  }

  tab.click("Tip them back in")
  wait(500ms)
  expect tab.texts(css(".label strong"))[0] == "23,508" and starter_counts(tab) == dry

  run_dry(tab)
  later = starter_counts(tab)
  for k, (pairs, socks) in later { expect pairs >= dry[k].0 and socks >= dry[k].1 }
  expect later.sum(it => it.0) == quilt_pairs(tab) > 13_246
}

test "taking a rack down starts its counts afresh, and a new load starts every rack's" {
  set_time_limit(5m)
  tab = open_paused()
  run_dry(tab)
  tab.click("Erase")
  tap_in_hall(tab, vec2(54.0, 11.0))
  wait(500ms)
  tab.click("Undo")
  wait(500ms)
  expect starter_counts(tab)[..2] == [(0, 0), (2673, 28_582)]

  for button in ["Start a new load", "Throw it away"] { tab.click(button) }
  wait(500ms)
  expect starter_counts(tab) == List.filled(7, (0, 0))
}

test "once the opening load has run dry, a trial labels each rack with the pairs on its card" {
  set_time_limit(5m)
  tab = open_paused()
  choose_layout(tab, "Rainbow")
  wait(1s)
  reload(tab)
  expect counts_at(tab, (113, 95)) == (106, 457)
  run_dry(tab)
  expect counts_at(tab, (113, 95)) == (2275, 11_790)

  rainbow = layouts.lay_out(:rainbow, layouts.bare_ring())
  pairs = rainbow.racks.map(rack => {
    at = rainbow.spot(rack).at
    counts_at(tab, (at.x.to_int() else panic("no x"), at.y.to_int() else panic("no y"))).0
  })

  expect pairs.size == 8 and pairs.sum() == 19_096
  _ = run_trial(tab)
  expect tab.texts(css(".takings strong")).map(number_in) == pairs
}
