// Working the page's buttons, menu and cards.
import shading { vec2 }
import test_tabs { BrowserTab, becomes_true, css, wait }
import ./hands { tap_in_hall }
import ./plans { to_point }
import ./tabs { opening_view }

pub fn choose_layout(tab: BrowserTab, label: Str) {
  tab.click("Start over")
  tab.click("Belts: {label}")
}

pub fn choose_new_load(tab: BrowserTab) {
  tab.click("Start over")
  tab.click("A new load of socks")
  wait(200ms)
}

// Leaves the page paused.
pub fn run_dry(tab: BrowserTab) {
  tab.set_frame_rate(4)
  tab.click("20×")
  wait(80s)
  tab.click("Pause")
  expect tab.is_visible("The belts have run dry")
}

// ## Racks

// The notice that the belts have run dry stands over the middle of the ring, so that's moved to the
// left by two tenths of the window.
pub fn open_rack_card(tab: BrowserTab, place: (Int, Int)) {
  presses = if place.0 > 80 { 2 } else { 0 }
  tab.press("escape")
  for _ in 0..presses { tab.press_in(css("canvas"), "shift+right") }
  tap_in_hall(tab, to_point(place) - vec2(F32(presses) * 144.0 / opening_view.scale(), 0.0))
  expect tab.is_visible("Peg rack")
}

// Works the rack's switch.
pub fn flip(tab: BrowserTab, place: (Int, Int)) {
  open_rack_card(tab, place)
  tab.click("Closed")
  wait(300ms)
}

// ## Trials

// Waits for the trial that's running, and returns its score.
pub fn await_score(tab: BrowserTab) -> Text {
  expect becomes_true(10s, () => tab.count(css(".score")) == 1)
  wait(100ms)
  tab.texts(css(".score strong"))[0]
}

pub fn run_trial(tab: BrowserTab) -> Text {
  tab.press("t")
  await_score(tab)
}
