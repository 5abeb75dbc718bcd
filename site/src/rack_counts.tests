// What the racks' cards count, through a load and after it.
import shading { vec2 }
import test_tabs { BrowserTab, css, wait }
import ./helpers/controls { choose_layout, open_rack_card, run_dry, run_trial }
import ./helpers/figures { Labels, counts_at, labels, takings, tally }
import ./helpers/hands { tap_in_hall }
import ./helpers/plans { starter_racks }
import ./helpers/tabs { open_paused, reload }
import ./plan/layouts

with test_tabs

fn starter_counts(tab: BrowserTab) -> List<(Int, Int)> {
  starter_racks.map(place => counts_at(tab, place))
}

test "a rack's card keeps its counts when the belts run dry, and when the strays are tipped back" {
  set_time_limit(5m)
  tab = open_paused()
  opening = starter_counts(tab)
  expect opening[0] == (115, 946) and opening.sum(it => it.0) == 609

  run_dry(tab)
  dry = starter_counts(tab)
  expect dry == [
    (2822, 27_222), (2673, 28_582), (2264, 9940), (2166, 32_632), (2215, 32_339), (911, 19_929),
    (195, 41_438),
  ]

  expect labels(tab) == Labels { unpoured: 0, pairs: 13_246, strays: 23_508 }
  for place in starter_racks {
    open_rack_card(tab, place)
    expect tab.count(css(".pegs")) == 1 and tab.count(css(".pegs li")) == 0
  }

  tab.click("Tip them back in")
  wait(500ms)
  expect labels(tab).unpoured == 23_508 and starter_counts(tab) == dry

  run_dry(tab)
  later = starter_counts(tab)
  for k, (pairs, socks) in later { expect pairs >= dry[k].0 and socks >= dry[k].1 }
  expect later.sum(it => it.0) == tally(tab).pairs > 13_246
}

test "taking a rack down starts its counts afresh, and a new load starts every rack's" {
  set_time_limit(5m)
  tab = open_paused()
  run_dry(tab)
  tab.click("Erase")
  tap_in_hall(tab, vec2(54.0, 11.0))
  wait(500ms)
  tab.click("Undo")
  wait(500ms)
  expect starter_counts(tab)[..2] == [(0, 0), (2673, 28_582)]

  for button in ["Start a new load", "Throw it away"] { tab.click(button) }
  wait(500ms)
  expect starter_counts(tab) == List.filled(7, (0, 0))
}

test "once the opening load has run dry, a trial labels each rack with the pairs on its card" {
  set_time_limit(5m)
  tab = open_paused()
  choose_layout(tab, "Rainbow")
  wait(1s)
  reload(tab)
  expect counts_at(tab, (113, 95)) == (106, 457)
  run_dry(tab)
  expect counts_at(tab, (113, 95)) == (2275, 11_790)

  rainbow = layouts.lay_out(:rainbow, layouts.bare_ring())
  pairs = rainbow.racks.map(rack => {
    at = rainbow.spot(rack).at
    counts_at(tab, (at.x.to_int() else panic("no x"), at.y.to_int() else panic("no y"))).0
  })

  expect pairs.size == 8 and pairs.sum() == 19_096
  _ = run_trial(tab)
  expect takings(tab) == pairs
}
