// Several tabs, which have a hall each and one set of saved belts between them.
import test_tabs { BrowserTab, css, wait }
import ./closing { flip }
import ./looking { choose_layout, hall_figures, open_paused, reload }

with test_tabs

const replaced =
  "Another tab has saved different belts. A change here will save these belts instead."

fn notices(tabs: [BrowserTab]) -> List<Bool> {
  wait(300ms)
  tabs.map(tab => tab.is_visible(replaced))
}

fn asks_to_reload(tab: BrowserTab) -> Bool {
  before = tab.browser_messages().size
  reload(tab)
  tab.browser_messages()[before..] == ["Leave site?"]
}

// The first tab has "Rainbow", and the second has then closed a rack.
fn rival_tabs() -> (BrowserTab, BrowserTab) {
  (first, second) = (open_paused(), open_paused())
  expect notices([first, second]) == [false, false]
  choose_layout(first, "Rainbow")
  expect notices([first, second]) == [false, true]
  rainbow = hall_figures(first)
  flip(second, (54, 11))
  expect notices([first, second]) == [true, false] and hall_figures(first) == rainbow
  (first, second)
}

test "a tab whose belts another has replaced says so, and asks even once that's put away" {
  set_time_limit(5m)
  (first, second) = rival_tabs()
  expect not asks_to_reload(second) and second.texts(css(".label strong"))[1..3] == ["554", "206"]
  expect notices([first, second]) == [true, false]
  if each(false, true) {
    first.click("OK")
    expect notices([first, second]) == [false, false]
  }

  expect asks_to_reload(first)
}

test "a change saves a tab's belts again, and tabs with the same belts have nothing to say" {
  set_time_limit(5m)
  (first, second) = rival_tabs()
  flip(first, (159, 28))
  first.click("Undo")
  expect notices([first, second]) == [false, true]
  expect not asks_to_reload(first) and first.texts(css(".label strong"))[1..3] == ["866", "159"]
  choose_layout(second, "Rainbow")
  expect notices([first, second]) == [false, false]
  expect not asks_to_reload(first) and not asks_to_reload(second)
}
