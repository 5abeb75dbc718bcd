// Saving the belts, in one tab. other_tabs.tests has several.
import shading { vec2 }
import test_tabs { css, wait }
import ./helpers/controls { choose_layout, run_trial }
import ./helpers/figures { Labels, hall_figures, labels, racks_left, tally }
import ./helpers/hands { drag_through, tap_in_hall }
import ./helpers/plans { backward_loop }
import ./helpers/tabs { open_paused, reload }
import ./plan/blueprint { Place }

with test_tabs

const unusable = "Your saved belts couldn't be used, so here are “A few loops”."
const unsaved = "The browser couldn't save your latest changes, so they'll be lost if you leave."

test "the page opens on the latest belts, with nothing to undo, and doesn't ask before leaving" {
  set_time_limit(5m)
  tab = open_paused()
  drag_through(tab, backward_loop)
  tab.pointer_up()
  for button in ["Color", "red", "orange", "yellow", "green", "pink"] { tab.click(button) }
  choose_layout(tab, "Bare ring")
  tab.click("Undo")
  reload(tab)
  expect tab.browser_messages().is_empty() and not tab.is_visible(unusable)
  expect labels(tab) == Labels { unpoured: 46_688, pairs: 640, strays: 183 }
  expect tab.is_disabled("Undo") and tab.is_disabled("Redo")
  expect run_trial(tab) == "17,413"
}

// Each of these is "A few loops", changed by hand.
fn spoiled_belts() -> List<Text> {
  plan = layouts.starter()
  var loose = Blueprint.of(plan), on_crossing = Blueprint.of(plan)
  loose.loops[0].joins = Place { belt: 9, stop: 0 }
  crossing = plan.stop_near(vec2(111.0, 60.0)) else panic("there's no belt there")
  on_crossing.racks.push(Place { belt: 3, stop: crossing - plan.belts[3].first })
  racks = List.filled_by(21, k => Place { belt: 0, stop: 70 + k * 11 })
  whole = json.encode(Blueprint.of(plan))
  [loose, on_crossing, Blueprint { loops: [], racks }].map(it => json.encode(it))
    + [whole[..whole.size / 2], whole.replace("orange", "mauve"), "\{}", ""]
}

test "saved belts that are unreadable or break a rule aren't used, and the page says so" {
  set_time_limit(5m)
  tab = open_paused()
  opening = hall_figures(tab)
  for text in spoiled_belts() {
    tab.store(:local, belts_key, text)
    reload(tab)
    expect tab.is_visible(unusable) and hall_figures(tab) == opening
    expect labels(tab).pairs == 609
  }

  tab.click("OK")
  expect not tab.is_visible(unusable)

  // The next change is saved in their place.
  reload(tab)
  choose_layout(tab, "Rainbow")
  expect not tab.is_visible(unusable)
  reload(tab)
  expect not tab.is_visible(unusable) and racks_left(tab) == 12
}

test "if the belts can't be saved, the page says so and asks before leaving, until they can" {
  set_time_limit(5m)
  tab = open_paused()
  tab.set_storage_full(true)
  drag_through(tab, backward_loop)
  tab.pointer_up()
  expect tab.is_visible(unsaved) and tab.texts(css(".panel h2")) == ["Fork"]
  expect run_trial(tab) == "17,501"
  tab.click("OK")
  expect not tab.is_visible(unsaved)
  reload(tab)
  expect tab.browser_messages() == ["Leave site?"]
}

test "a save that works makes up for one that failed" {
  set_time_limit(2m)
  tab = open_paused()
  tab.click("Place a rack")
  for (is_full, y) in [(true, 73.0), (false, 84.0)] {
    tab.set_storage_full(is_full)
    tap_in_hall(tab, vec2(74.0, F32(y)))
    expect tab.is_visible(unsaved) == is_full
  }

  reload(tab)
  expect tab.browser_messages().is_empty() and racks_left(tab) == 11
}

test "the browser asks before leaving a quilt of 5,000 pairs, but not a smaller one" {
  set_time_limit(5m)
  (least, questions) = each((4990, 0), (5000, 1))
  tab = open_paused()
  tab.set_frame_rate(4)
  for (speed, short, step) in [
    ("20×", 500, 2s),
    ("4×", 60, 1s),
    ("1×", 8, 500ms),
    ("¼×", 0, 250ms),
  ] {
    tab.click(speed)
    while tally(tab).pairs < least - short { wait(step) }
  }

  tab.click("Pause")
  expect least <= tally(tab).pairs < least + 4
  reload(tab)
  expect tab.browser_messages().size == questions
}
