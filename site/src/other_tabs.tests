// Several tabs, which have a hall each and one set of saved belts between them.
import random
import test_tabs { BrowserTab, css, wait }
import ./helpers/controls { choose_layout, flip }
import ./helpers/figures { hall_figures, pairs_and_strays, racks_left }
import ./helpers/tabs { open_paused, reload }
import ./plan/layouts { Layout }

with test_tabs

const replaced =
  "Another tab has saved different belts. A change here will save these belts instead."

fn notices(tabs: [BrowserTab]) -> List<Bool> {
  wait(300ms)
  tabs.map(tab => tab.is_visible(replaced))
}

fn asks_to_reload(tab: BrowserTab) -> Bool {
  before = tab.browser_messages().size
  reload(tab)
  tab.browser_messages()[before..] == ["Leave site?"]
}

// The first tab has "Rainbow", and the second has then closed a rack.
fn rival_tabs() -> (BrowserTab, BrowserTab) {
  (first, second) = (open_paused(), open_paused())
  expect notices([first, second]) == [false, false]
  choose_layout(first, "Rainbow")
  expect notices([first, second]) == [false, true]
  rainbow = hall_figures(first)
  flip(second, (54, 11))
  expect notices([first, second]) == [true, false] and hall_figures(first) == rainbow
  (first, second)
}

test "a tab doesn't change the belts in another's hall, and the latest are kept" {
  set_time_limit(2m)
  (first, second) = (open_paused(), open_paused())
  before = hall_figures(second)
  choose_layout(first, "Rainbow")
  wait(1s)
  expect hall_figures(second) == before
  reload(second)
  expect racks_left(second) == 12
}

test "a tab whose belts another has replaced says so, and asks even once that's put away" {
  set_time_limit(5m)
  (first, second) = rival_tabs()
  expect not asks_to_reload(second) and pairs_and_strays(second) == (554, 206)
  expect notices([first, second]) == [true, false]
  if each(false, true) {
    first.click("OK")
    expect notices([first, second]) == [false, false]
  }

  expect asks_to_reload(first)
}

test "a change saves a tab's belts again, and tabs with the same belts have nothing to say" {
  set_time_limit(5m)
  (first, second) = rival_tabs()
  flip(first, (159, 28))
  first.click("Undo")
  expect notices([first, second]) == [false, true]
  expect not asks_to_reload(first) and pairs_and_strays(first) == (866, 159)
  choose_layout(second, "Rainbow")
  expect notices([first, second]) == [false, false]
  expect not asks_to_reload(first) and not asks_to_reload(second)
}

test "a tab whose belts were replaced goes on asking if the other's are cleared or spoiled" {
  set_time_limit(5m)
  (first, second) = rival_tabs()
  for text in [none, some("\{}")] {
    first.store(:local, "belts", text)
    expect notices([first, second]) == [true, false]
  }

  expect asks_to_reload(first)
}

test "a failed save is reported unless the saved belts are the same, whichever tab saved them" {
  set_time_limit(5m)
  (first, second) = (open_paused(), open_paused())
  first.set_storage_full(true)
  choose_layout(first, "Rainbow")
  first.set_storage_full(false)
  expect notices([first]) == [false] and first.has_text(css(".notices"), "couldn't save")
  for (layout, count) in [("Bare ring", 2), ("Rainbow", 0), ("Bare ring", 2)] {
    choose_layout(second, layout)
    expect notices([first]) == [count > 0] and first.count(css(".mishap")) == count
  }

  choose_layout(first, "A few loops")
  expect notices([first, second]) == [false, true] and first.count(css(".mishap")) == 0
}

// ## Any order of changes

table racks_left_by(layout: Layout) -> Int {
  :starter   => 13
  :rainbow   => 12
  :bare_ring => 20
}

// `is_overtaken` says that another tab has changed the saved belts since this one saved or opened.
data Hall { belts: Layout, is_overtaken: Bool = false }

type Step = change | change_that_cant_be_saved | reload

test "whatever three tabs do, one asks before it's left just when its belts would be lost" {
  set_time_limit(10m)
  var rng = random.new(each(0..2)), saved = Layout.starter, has_saved = false
  tabs = List.filled_by(3, _ => open_paused())
  var halls = List.filled(3, Hall { belts: saved })
  for _ in 0..50 {
    k = rng.below(3)
    others = Layout.all.filter(layout => layout != halls[k].belts)
    match Step.all[rng.below(3)] {
      :change => {
        chosen = others[rng.below(2)]
        choose_layout(tabs[k], chosen.label)
        for edit hall in halls {
          hall.is_overtaken = hall.is_overtaken or chosen != saved or not has_saved
        }

        (saved, has_saved, halls[k]) = (chosen, true, Hall { belts: chosen })
      }
      :change_that_cant_be_saved => {
        halls[k].belts = others.filter(layout => layout != saved)[0]
        tabs[k].set_storage_full(true)
        choose_layout(tabs[k], halls[k].belts.label)
        tabs[k].set_storage_full(false)
      }
      :reload => {
        expect asks_to_reload(tabs[k]) == (halls[k].belts != saved)
        halls[k] = Hall { belts: saved }
      }
    }

    expect notices(tabs) == halls.map(hall => hall.is_overtaken and hall.belts != saved)
    for index, tab in tabs { expect racks_left(tab) == racks_left_by(halls[index].belts) }
  }
}

test "a tab that slept through another's change finds out when it's shown again" {
  set_time_limit(2m)
  tab = open_paused()
  choose_layout(tab, "Bare ring")
  bare_ring = tab.stored(:local, "belts")
  choose_layout(tab, "Rainbow")
  tab.hide()
  tab.store(:local, "belts", bare_ring, is_heard: false)
  tab.show()
  expect notices([tab]) == [true] and asks_to_reload(tab)
}
