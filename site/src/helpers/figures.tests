// Reading the page's numbers.
import json
import test_tabs { BrowserTab, css, wait }
import ../plan/blueprint { Blueprint }
import ./controls { open_rack_card }

// The page has to write each number with its commas.
fn number_in(text: Str) -> Int {
  number = text.replace(",", "").to_int() else panic("{text} isn't a number")
  expect text == number.with_commas()
  number
}

fn numbers_in(tab: BrowserTab, selector: Str) -> List<Int> {
  tab.texts(css(selector)).map(number_in)
}

// The sum in the top bar.
pub data Tally { pairs: Int, singles: Int, poured: Int }

pub fn tally(tab: BrowserTab) -> Tally {
  [pairs, singles, poured] = numbers_in(tab, ".equation strong") else panic("a figure is missing")
  Tally { pairs, singles, poured }
}

// The labels by the well, the quilt and the basket. `takings` are those on the racks after a trial.
pub data Labels { unpoured: Int, pairs: Int, strays: Int, takings: List<Int> = [] }

pub fn labels(tab: BrowserTab) -> Labels {
  [unpoured, pairs, strays] =
    numbers_in(tab, ".label:not(.takings) strong") else panic("a label is missing")
  Labels { unpoured, pairs, strays, takings: takings(tab) }
}

pub fn takings(tab: BrowserTab) -> List<Int> { numbers_in(tab, ".takings strong") }

pub fn pairs_and_strays(tab: BrowserTab) -> (Int, Int) {
  Labels { pairs, strays, .. } = labels(tab)
  (pairs, strays)
}

pub fn racks_left(tab: BrowserTab) -> Int {
  [text] = tab.texts(css("footer small")) else panic("the toolbar has no count of racks")
  number_in(text.strip_suffix(" left") else panic("the toolbar says {text}"))
}

// Opens a rack's card, and reads its pairs and its socks.
pub fn counts_at(tab: BrowserTab, place: (Int, Int)) -> (Int, Int) {
  open_rack_card(tab, place)
  line = tab.texts(css(".panel p"))[1]
  ["It", "has", "made", pairs, "pairs", "from", socks, "socks."] =
    line.words().list() else panic("the card says {line}")
  (number_in(pairs), number_in(socks))
}

// All that the page says about the hall.
pub fn hall_figures(tab: BrowserTab) -> List<Text> {
  tab.texts(css(".equation, .pace, .label:not(.takings), footer small, footer :disabled"))
}

pub fn saved_belts(tab: BrowserTab) -> Blueprint {
  json.decode<Blueprint>(tab.stored(:local, "belts") else panic("nothing has been saved"))
}

// The strays, the saved loops and the racks that are left to place, once the page has caught up.
pub fn remains(tab: BrowserTab) -> (Int, Int, Int) {
  wait(200ms)
  (labels(tab).strays, saved_belts(tab).loops.size, racks_left(tab))
}
