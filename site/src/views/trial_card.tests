import shading { vec2 }
import test_tabs { BrowserTab, css, wait }
import ../helpers/controls { await_score, run_trial }
import ../helpers/hands { finger_tap }
import ../helpers/plans { run_to_end }
import ../helpers/tabs { open_paused, phone_view, phone_window }
import ../plan/layouts
import ../rules/sock

with test_tabs

fn reading(tab: BrowserTab) -> Text { tab.texts(css("figcaption p"))[0] }

// The headings come before the pegs.
fn peg(index: Int) -> Text { ".peg:nth-child({index + 9})" }

test "a pattern's sock is longer the more its misses, which the mouse and the keys can read" {
  set_time_limit(5m)
  misses = run_to_end(layouts.starter()).misses
  expect misses.map(it => it.pattern) == sock.all_patterns()
  worst = misses.max_by(it => it.count) else panic("there are no patterns")
  fewest = misses.map(it => it.count).min() else 0
  tab = open_paused()
  _ = run_trial(tab)
  lengths = tab.bounding_boxes(css(".peg span")).map(box => box.height)
  longest = lengths.max() else 0.0
  expect lengths.size == 192 and longest > 20.0
  for k, length in lengths {
    share = F64(misses[k].count - fewest) / F64(worst.count - fewest)
    expect (length / longest).is_near(0.25 + 0.75 * share, 0.02)
  }

  expect reading(tab) == "{worst.count} misses: {worst.pattern.describe()}"
  expect tab.has_text(css("figcaption"), "missed more, from {fewest} to {worst.count}.")
  tab.hover(css(peg(0)))
  expect reading(tab) == "{misses[0].count} misses: small red plain sock"
  tab.focus(css(".lines"))
  for key in ["up", "left", "down", "right", "right", "right", "right"] { tab.press(key) }
  expect reading(tab) == "{misses[28].count} misses: medium orange banded sock"
}

test "on a phone, a finger runs a trial and reads its chart" {
  set_time_limit(5m)
  tab = open_paused(window: phone_window, has_touch: true)
  tab.tap("Trial")
  tab.tap("Cancel")
  wait(1s)
  tab.tap("Trial")
  expect await_score(tab) == "16,515"

  // A rack's card takes the place of the details, until they're asked for.
  finger_tap(tab, phone_view.on_page(vec2(104.0, 82.0)))
  expect tab.is_visible("Peg rack")
    and tab.is_visible("16,515")
    and not tab.is_visible(css(".prize"))
  tab.tap("Details")
  expect tab.is_visible(css(".prize")) and not tab.is_visible("Peg rack")

  tab.tap("More")
  tab.tap(css(peg(191)))
  expect reading(tab).ends_with("misses: large pink candy sock")
}
