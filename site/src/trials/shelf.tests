import json
import shading { vec2 }
import test_tabs { BrowserTab, css, wait }
import ../helpers/controls { await_score, choose_layout, run_trial }
import ../helpers/figures { Labels, hall_figures, labels, racks_left, takings, tally }
import ../helpers/hands { tap_in_hall }
import ../helpers/records { fill_book, full_book, lay_out_entry, read_book, store_entry }
import ../helpers/tabs { open_paused, reload }
import ../plan/blueprint { Blueprint, Place }

with test_tabs

fn standing(tab: BrowserTab) -> Text { tab.texts(css(".standing"))[0] }

test "a finished trial is entered once, however its belts got there, and a cancelled one isn't" {
  set_time_limit(5m)
  tab = open_paused()
  tab.press("t")
  wait(300ms)
  tab.click("Cancel")
  wait(2s)
  expect read_book(tab).is_empty()
  for _ in 0..2 {
    for layout in ["Bare ring", "Rainbow"] { choose_layout(tab, layout) }
    expect run_trial(tab) == "24,528" and standing(tab) == "It's first in the record book."
    expect read_book(tab) == ["24,528 Bronze, 8 racks"]
  }
}

test "a sixth trial drops the worst from the book for good, or else has no place" {
  set_time_limit(5m)
  tab = open_paused()
  fill_book(tab)
  choose_layout(tab, "Bare ring")
  expect run_trial(tab) == "0" and standing(tab) == "It has no place in the record book."
  expect read_book(tab) == full_book

  choose_layout(tab, "A few loops")
  tab.press("r")
  tap_in_hall(tab, vec2(74.0, 51.0))
  expect run_trial(tab) == "17,015" and standing(tab) == "It's fourth in the record book."
  for button in ["record book", "Delete the first", "Delete it", "Close the book"] {
    tab.click(button)
  }

  expect standing(tab) == "It's third in the record book."
  reload(tab)
  expect read_book(tab) == full_book[1..3] + ["17,015 No rosette, 8 racks", full_book[3]]
}

test "Lay out is one step of Undo that keeps the quilt, and its belts outlast a reload" {
  set_time_limit(5m)
  tab = open_paused()
  fill_book(tab)
  choose_layout(tab, "Rainbow")
  tab.click("1×")
  wait(10s)
  tab.click("Pause")
  wait(200ms)
  (sum, strays) = (tally(tab), labels(tab).strays)
  lay_out_entry(tab, "third")
  expect tally(tab) == sum and 2 * sum.pairs + sum.singles == sum.poured
  expect labels(tab).strays > strays and takings(tab).is_empty() and racks_left(tab) == 13

  // By now there are socks on its loops, which would fall if those were built again.
  tab.click("1×")
  wait(5s)
  tab.click("Pause")
  wait(200ms)
  before = hall_figures(tab)
  lay_out_entry(tab, "third")
  expect hall_figures(tab) == before
  tab.click("Undo")
  expect racks_left(tab) == 12

  tab.click("Redo")
  reload(tab)
  expect tab.browser_messages().is_empty() and read_book(tab) == full_book
  expect labels(tab) == Labels { unpoured: 46_688, pairs: 640, strays: 183 }
  expect run_trial(tab) == "17,413" and standing(tab) == "It's third in the record book."
}

test "the keyboard opens the book, lays out an entry, and deletes one only after a yes" {
  set_time_limit(5m)
  tab = open_paused()
  fill_book(tab)
  tab.press_in("Record book", "enter")
  for key in ["tab", "tab", "enter"] { tab.press(key) }
  expect tab.is_visible("The belts that scored 24,528 will be struck from the book.")
  for key in ["escape", "shift+tab", "enter"] { tab.press(key) }
  expect racks_left(tab) == 12 and tab.is_focused("Record book")
  wait(1s)
  expect read_book(tab) == full_book

  tab.press_in("Record book", "enter")
  for key in ["tab", "tab", "enter", "tab", "space"] { tab.press(key) }
  wait(1s)
  expect tab.texts(css(".feat")) == full_book[1..] and racks_left(tab) == 12
  tab.press("tab")
  expect tab.is_focused("Lay out the first")
}

test "bad entries and bad belts leave the rest of the book whole" {
  set_time_limit(5m)
  tab = open_paused()
  fill_book(tab)
  store_entry(tab, "crowded", 30_000, Blueprint {
    loops: [],
    racks: List.filled(21, Place { belt: 0, stop: 70 }),
  })

  tab.store_file("book/torn", "\{\"score\":".bytes)
  tab.store_file(
    "book/boast",
    `{"score":50001,"finished":"2027-01-09T00:00:00Z","belts":{"loops":[],"racks":[]}}`.bytes,
  )
  tab.store(:local, "belts", "torn")
  reload(tab)
  expect read_book(tab) == full_book and labels(tab).pairs == 609
}

// The page wrote this entry before racks could close.
const old_entry: [u8] = embed "old_entry.json"

test "belts and a book from before racks could close open as they were, with every rack open" {
  set_time_limit(5m)
  tab = open_paused()
  tab.store_file("book/old", old_entry)
  tab.store(:local, "belts", json.parse(old_entry).at("belts").json())
  reload(tab)
  expect tab.count(css(".mishap")) == 0 and racks_left(tab) == 18
  expect read_book(tab) == ["7,067 No rosette, 2 racks"]
  expect run_trial(tab) == "7,067" and read_book(tab) == ["7,067 No rosette, 2 racks"]

  choose_layout(tab, "Rainbow")
  lay_out_entry(tab, "first")
  expect run_trial(tab) == "7,067" and read_book(tab) == ["7,067 No rosette, 2 racks"]
}

test "if an entry can't be saved, the page says so, shows it still, and asks before leaving" {
  set_time_limit(5m)
  tab = open_paused()
  tab.set_storage_full(true)
  expect run_trial(tab) == "16,515" and read_book(tab) == ["16,515 No rosette, 7 racks"]
  expect tab.has_text(css(".mishap"), "couldn't save")
  reload(tab)
  expect tab.browser_messages() == ["Leave site?"]
}

test "an entry that couldn't be saved is saved with the next, once there's room" {
  set_time_limit(5m)
  tab = open_paused()
  tab.set_storage_full(true)
  _ = run_trial(tab)
  tab.set_storage_full(false)
  choose_layout(tab, "Rainbow")
  _ = run_trial(tab)
  wait(1s)
  expect tab.count(css(".mishap")) == 0
  reload(tab)
  expect tab.browser_messages().is_empty() and read_book(tab) == [full_book[0], full_book[3]]
}

test "two tabs share the book, even if their trials end together" {
  set_time_limit(5m)
  (first, second) = (open_paused(), open_paused())
  choose_layout(first, "Rainbow")
  first.press("t")
  if each(true, false) { _ = await_score(first) }
  expect run_trial(second) == "16,515" and await_score(first) == "24,528"
  for tab in [first, second] { expect read_book(tab) == [full_book[0], full_book[3]] }
  expect standing(second) == "It's second in the record book."
  expect second.is_disabled("Undo") and racks_left(second) == 13
}

test "whatever is pressed, with a full book and reloads among the steps, the page carries on" {
  set_time_limit(10m)
  tab = open_paused()
  fill_book(tab)
  _ = run_trial(tab)
  tab.run_random_steps(40)
  expect tab.count(css(".equation")) == 1
}
