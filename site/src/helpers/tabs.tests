// Opening the page in a tab, and the windows that it's opened in.
import test_tabs { BrowserTab, open_blank_tab, wait }
import ../viewpoint { Viewpoint }
import ./plans { to_point }

pub const usual_window: (Int, Int) = (1440, 810)
pub const phone_window: (Int, Int) = (390, 800)

// How a window of this size shows the hall, until that's dragged or zoomed.
pub fn view_in(window: (Int, Int)) -> Viewpoint { Viewpoint { window: to_point(window) } }

pub const opening_view = view_in(usual_window)
pub const phone_view = view_in(phone_window)

// With reduced motion the page opens paused, and so shows exactly `World.opening()`.
fn open(
  window: (Int, Int),
  has_touch: Bool = false,
  has_gpu: Bool = false,
  is_paused: Bool = true,
) -> BrowserTab {
  tab = open_blank_tab()
  if has_touch { tab.add_touch_screen() }
  tab.resize(window.0, window.1)
  tab.set_reduced_motion(is_paused)
  if has_gpu {
    tab.add_gpu()
    tab.set_gpu_drawing(false)
  } else {
    tab.set_frame_rate(10)
  }

  tab.visit("/")
  wait(if has_gpu { 100ms } else { 300ms })
  tab
}

// The laundry runs without a GPU too, which is much quicker for a test that needs no picture.
pub fn open_paused(window: (Int, Int) = usual_window, has_touch: Bool = false) -> BrowserTab {
  open(window, has_touch: has_touch)
}

pub fn open_running(has_touch: Bool = false) -> BrowserTab {
  open(usual_window, has_touch: has_touch, is_paused: false)
}

// It's paused too. The GPU is software, so it draws only when a test asks, by `redraw`.
pub fn open_with_gpu() -> BrowserTab { open(usual_window, has_gpu: true) }

// The guide is closed, so that the whole hall is within reach.
pub fn open_phone() -> BrowserTab {
  tab = open_paused(window: phone_window, has_touch: true)
  tab.tap("Close")

  // The page would take another Close in the same place for a double press.
  wait(1s)
  tab
}

pub fn reload(tab: BrowserTab) {
  tab.reload()
  wait(300ms)
}

// Gives the page a frame in which to move its labels.
pub fn resize(tab: BrowserTab, size: (Int, Int)) {
  tab.resize(size.0, size.1)
  wait(100ms)
}
