// Starting a new load, which throws the quilt away.
import shading { vec2 }
import test_tabs { BrowserTab, css, open_blank_tab, wait }
import ./looking { drag_through, open_paused, tap_in_hall }

with test_tabs

fn choose_new_load(tab: BrowserTab) {
  tab.click("Start over")
  tab.click("A new load of socks")
  wait(200ms)
}

fn figures(tab: BrowserTab) -> List<Text> { tab.texts(css(".equation, .label, footer small")) }

test "a new load asks first if there are pairs to lose, and only a yes takes them" {
  tab = open_paused()
  before = figures(tab)
  choose_new_load(tab)
  expect figures(tab) == before
  expect tab.texts(css("dialog p")) == ["The quilt's 609 pairs will be thrown away."]
  tab.click("Keep the quilt")
  wait(200ms)
  expect figures(tab) == before and tab.count(css("dialog")) == 0

  choose_new_load(tab)
  tab.click("Throw it away")
  wait(200ms)
  expect figures(tab) == [
    "50,000 still to pour",
    "0 pairs for the quilt",
    "0 straysTip back",
    "2 × 0 pairs + 0 singles = 0 poured in",
    "13 left",
  ]

  expect tab.is_disabled("Undo")
  choose_new_load(tab)
  expect tab.count(css("dialog")) == 0
}
