import shading { direction, vec2 }
import test_tabs { open_tab, wait }
import ./plan/hall
import ./plan/layouts
import ./looking {
  color_in_hall, is_brass, is_cool, is_dye, is_floor, is_rubber, is_warm, open_laundry, redraw,
}

with test_tabs

test "a browser with no GPU is told what's missing" {
  tab = open_tab("/")
  wait(100ms)
  expect tab.is_visible("This page needs WebGPU.")
}

test "the belts stand on the floor, and each loop carries the colors of its fork" {
  set_time_limit(3m)
  tab = open_laundry()
  redraw(tab)
  expect is_floor(color_in_hall(tab, vec2(120.0, 96.0)))

  loops = layouts.starter().belts
  reds = loops[1].spots[12..42].map(spot => color_in_hall(tab, spot.at))
  blues = loops[2].spots[12..42].map(spot => color_in_hall(tab, spot.at))
  expect reds.any(is_warm) and not reds.any(is_cool)
  expect blues.any(is_cool) and not blues.any(is_warm)
  expect (reds + blues).any(is_rubber)
}

test "the well is full of socks of all colors, and darkens toward the bottom" {
  set_time_limit(3m)
  tab = open_laundry()
  redraw(tab)
  turn = List.filled_by(
    40,
    k => color_in_hall(tab, hall.well + direction(-1.6 - F32(k) * 0.08) * (24.0 - F32(k) * 0.07)),
  )
  expect turn.any(is_warm) and turn.any(is_cool) and not turn.any(is_rubber)
  bottom = color_in_hall(tab, hall.well)
  expect bottom.r + bottom.g + bottom.b < 150
}

test "each rack is a brass wheel with socks on its pegs, and each fork's sign shows its rule" {
  set_time_limit(3m)
  tab = open_laundry()
  redraw(tab)
  plan = layouts.starter()
  for rack in plan.racks { expect is_brass(color_in_hall(tab, plan.spot(rack).at)) }

  // This rack's loop takes only blue socks. Above and below the belt, they can only be on pegs.
  pegs =
    List.filled_by(24, k => direction(F32(k) * 0.262) * 3.4).filter(offset => offset.y.abs() > 2.0)
  expect pegs.any(offset => is_cool(color_in_hall(tab, plan.spot(plan.racks[2]).at + offset)))

  sign = plan.belts[1].sign().at
  expect is_dye(color_in_hall(tab, sign + vec2(1.3, 0.0)), :red)
  expect is_dye(color_in_hall(tab, sign - vec2(1.3, 0.0)), :orange)
}
