// Keeps the rest of a double tap from acting on whatever its first half has uncovered.
import shading { Vec2 }

// A tap that's this soon after an erasure, and this near it, is the rest of a double tap.
const longest_pause_ms = 500.0
const furthest_pixels: F32 = 20.0

// Where and when a click or a finger's tap was released.
pub data Tap { on_page: Vec2, time_stamp: F64 }

fn Tap.is_soon_after(self, earlier: Tap) -> Bool {
  @time_stamp - earlier.time_stamp <= longest_pause_ms
}

pub type Guard { erasures: List<Tap> = [] }

pub fn Guard.new() -> Guard { Guard {} }

// Call this with each tap that erased something.
pub fn Guard.note_erasure(edit self, tap: Tap) {
  @erasures.retain(erasure => tap.is_soon_after(erasure))
  @erasures.push(tap)
}

pub fn Guard.holds_back(self, tap: Tap) -> Bool {
  @erasures.any(erasure => {
    tap.is_soon_after(erasure) and (erasure.on_page - tap.on_page).length() <= furthest_pixels
  })
}
