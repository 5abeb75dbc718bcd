import test_tabs { BrowserTab, css, open_blank_tab, open_tab, wait }
import ./world { World }

with test_tabs

// The laundry runs without a GPU too, which makes these tests quick.
fn open_paused() -> BrowserTab {
  tab = open_blank_tab()
  tab.set_reduced_motion(true)
  tab.set_frame_rate(10)
  tab.visit("/")
  wait(300ms)
  tab
}

// The pairs, the singles and the socks poured in.
fn figures(tab: BrowserTab) -> List<Int> {
  tab.texts(css(".equation strong"))
    .map(text => text.replace(",", "").to_int() else panic("not a number"))
}

test "a browser with no GPU is told what's missing" {
  tab = open_tab("/")
  wait(100ms)
  expect tab.is_visible("This page needs WebGPU.")
}

test "the tally shows the laundry's own figures" {
  tab = open_paused()
  world = World.opening()
  pairs = world.laundry.pairs.size

  // It has run for 92 seconds, at 36 socks a second.
  singles = (3312 - 2 * pairs).with_commas()
  expect tab.texts(css(".equation")) == ["2 × {pairs} pairs + {singles} singles = 3,312 poured in"]
  expect tab.texts(css(".pace"))
    == ["{world.pace.percent() else -1}% find a twin within 30 seconds"]
}

test "the speed buttons set how fast socks are poured, and the sum always holds" {
  tab = open_paused()
  for (button, per_second) in [("¼×", 9), ("1×", 36), ("4×", 144), ("20×", 720), ("Pause", 0)] {
    before = figures(tab)[2]
    tab.click(button)
    wait(2s)
    [pairs, singles, poured] = figures(tab) else panic("a figure is missing")
    expect (poured - before - 2 * per_second).abs() <= 3
    expect 2 * pairs + singles == poured
  }
}
