import shading { vec2 }

fn tap_at(x: F32, ms: F64) -> Tap { Tap { on_page: vec2(x, 0.0), time_stamp: ms } }

test "each erasure holds back the taps within half a second and 20 pixels of it" {
  var guard = Guard.new()
  expect not guard.holds_back(tap_at(0.0, 0.0))
  guard.note_erasure(tap_at(0.0, 0.0))
  guard.note_erasure(tap_at(100.0, 300.0))
  expect guard.holds_back(tap_at(20.0, 500.0)) and guard.holds_back(tap_at(100.0, 800.0))
  expect not guard.holds_back(tap_at(20.5, 400.0)) and not guard.holds_back(tap_at(0.0, 501.0))
}
