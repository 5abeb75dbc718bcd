import test_tabs { open_tab, wait }
import ./looking { color_in_hall, is_cool, is_floor, is_rubber, is_warm, open_laundry, redraw }

with test_tabs

test "a browser with no GPU is told what's missing" {
  tab = open_tab("/")
  wait(100ms)
  expect tab.is_visible("This page needs WebGPU.")
}

test "the belts stand on the floor, and each loop carries the colors of its fork" {
  set_time_limit(3m)
  tab = open_laundry()
  redraw(tab)
  expect is_floor(color_in_hall(tab, vec2(120.0, 96.0)))

  loops = layouts.starter().belts
  reds = loops[1].spots[12..42].map(spot => color_in_hall(tab, spot.at))
  blues = loops[2].spots[12..42].map(spot => color_in_hall(tab, spot.at))
  expect reds.any(is_warm) and not reds.any(is_cool)
  expect blues.any(is_cool) and not blues.any(is_warm)
  expect (reds + blues).any(is_rubber)
}
