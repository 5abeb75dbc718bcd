import shading { vec2 }
import test_tabs { css, wait }
import ../helpers/controls { await_score, choose_layout, run_trial }
import ../helpers/figures { hall_figures, pairs_and_strays, racks_left, takings, tally }
import ../helpers/hands { tap_in_hall }
import ../helpers/plans { starter_racks, to_point }
import ../helpers/tabs { open_paused, opening_view }

with test_tabs

const starter_takings: List<Int> = [2822, 2673, 2264, 2166, 2215, 911, 195]

test "a trial of the paused hall gives its result, labels the racks and changes nothing" {
  set_time_limit(5m)
  tab = open_paused()
  expect tab.texts(css(".goal"))[0]
    .ends_with("20,000 socks within 30 seconds for bronze, 30,000 for silver or 40,000 for gold.")
  before = hall_figures(tab)
  tab.click("Trial")
  _ = await_score(tab)
  expect tab.texts(css(".score, .prize, .totals, .culprits")) == [
    "16,515 socks paired within 30 seconds",
    "No rosette: 3,485 short of bronze.",
    "13,246 pairs and 23,508 strays in all.",
    "Most misses: pink (4,463 socks), checked (4,204) and large (11,529).",
  ]

  expect takings(tab) == starter_takings
  for k, box in tab.bounding_boxes(css(".takings")) {
    middle = vec2(F32(box.x + box.width / 2.0), F32(box.y + box.height / 2.0))
    expect (opening_view.in_hall(middle) - to_point(starter_racks[k])).length() < 4.0
  }

  expect hall_figures(tab) == before and tab.is_disabled("Undo")
  expect pairs_and_strays(tab) == (609, 229)

  // A label doesn't keep a tap from its rack, and the rack's card doesn't put the result away.
  tap_in_hall(tab, vec2(104.0, 82.0))
  expect tab.texts(css(".panel h2")) == ["Peg rack", "Belts on trial"]
  tab.click(css(".trial .close"))
  expect takings(tab).is_empty() and tab.texts(css(".panel h2")) == ["Peg rack"]
}

test "a trial is of the belts as they stood, and the labels show only while the hall has those" {
  set_time_limit(5m)
  tab = open_paused()
  for key in ["r", "t"] { tab.press(key) }
  tap_in_hall(tab, vec2(74.0, 51.0))
  expect tab.is_visible("Cancel") and racks_left(tab) == 12

  // Only one runs at a time.
  tab.press("t")
  expect await_score(tab) == "16,515" and takings(tab).is_empty()
  expect tab.is_visible("The belts have changed since this trial.")
  tab.click("Undo")
  expect takings(tab) == starter_takings and tab.count(css(".changed")) == 0
  tab.click("Redo")
  expect takings(tab).is_empty()

  // These are the same belts, on other stops.
  choose_layout(tab, "A few loops")
  expect takings(tab) == starter_takings
  tab.click("Undo")
  expect run_trial(tab) == "17,015" and takings(tab)[7] == 3613
}

test "a trial is of the opening load, even after a new one" {
  set_time_limit(5m)
  tab = open_paused()
  for button in ["Start over", "A new load of socks", "Throw it away"] { tab.click(button) }
  choose_layout(tab, "Rainbow")
  expect run_trial(tab) == "24,528" and tab.count(css(".score .rosette-bronze")) == 1
  expect tab.texts(css(".prize, .totals, .culprits strong")) == [
    "Bronze rosette: 5,472 short of silver.",
    "19,096 pairs and 11,808 strays in all.",
    "blue",
    "checked",
    "small",
  ]
}

test "a trial shows its progress, and one that's cancelled has no result" {
  set_time_limit(5m)
  tab = open_paused()
  for way in 0..3 {
    tab.press("t")
    wait(200ms)
    expect tab.attribute(css("progress"), "value")?.to_int() is some(percent) and 0 < percent < 100
    match way {
      0 => tab.click("Cancel")
      1 => tab.press("c")
      else => tab.click(css(".trial .close"))
    }

    wait(3s)
    expect tab.count(css(".trial, .takings")) == 0
  }

  expect run_trial(tab) == "16,515" and takings(tab) == starter_takings

  // Escape is for the hall, and leaves a result open.
  tab.press("escape")
  expect takings(tab) == starter_takings
  tab.press("c")
  expect tab.count(css(".trial, .takings")) == 0
}

test "a running hall goes on just the same, with a trial or without" {
  set_time_limit(5m)
  (tried, untried) = (open_paused(), open_paused())
  for tab in [tried, untried] { tab.click("4×") }
  expect run_trial(tried) == "16,515"
  expect hall_figures(tried) == hall_figures(untried)
  expect tally(tried).pairs != 609
}
