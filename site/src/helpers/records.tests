// Filling the record book, and reading it from the page.
import json
import shading { vec2 }
import test_tabs { BrowserTab, css, wait }
import ../plan/blueprint { Blueprint }
import ../plan/layouts
import ../trials/book { Record, Score }
import ./plans { with_backward_loop }

// Opens the book, and closes it again.
pub fn read_book(tab: BrowserTab) -> List<Text> {
  tab.click("Record book")
  lines = tab.texts(css(".feat"))
  expect tab.count(css(".book .sketch")) == lines.size
  tab.press("escape")
  wait(1s)
  lines
}

// `place` is "first", "second" and so on.
pub fn lay_out_entry(tab: BrowserTab, place: Str) {
  for button in ["Record book", "Lay out the {place}"] { tab.click(button) }
  wait(1s)
}

pub fn store_entry(tab: BrowserTab, id: Str, score: Score, belts: Blueprint) {
  record = Record { score, finished: Moment.from_ms(0), belts }
  tab.store_file("book/{id}", json.encode(record).bytes)
}

pub const full_book: List<Text> = [
  "24,528 Bronze, 8 racks",
  "17,501 No rosette, 7 racks",
  "17,413 No rosette, 7 racks",
  "16,515 No rosette, 7 racks",
  "16,515 No rosette, 8 racks",
]

// book.tests runs these trials.
pub fn fill_book(tab: BrowserTab) {
  var unused_loop = with_backward_loop(layouts.starter(), :by_color([]))
  _ = unused_loop.add_rack(vec2(118.0, 95.0))
  store_entry(tab, "b", 16_515, Blueprint.of(unused_loop))
  store_entry(tab, "c", 16_515, Blueprint.of(layouts.starter()))
  store_entry(
    tab,
    "d",
    17_413,
    Blueprint.of(with_backward_loop(layouts.starter(), :by_color([:pink]))),
  )
  store_entry(tab, "e", 17_501, Blueprint.of(with_backward_loop(layouts.starter(), :coin)))
  store_entry(tab, "f", 24_528, Blueprint.of(layouts.lay_out(:rainbow, layouts.bare_ring())))
  wait(300ms)
}
