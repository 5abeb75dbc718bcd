// Reading the page's numbers.
import test_tabs { BrowserTab, css }
import ./controls { open_rack_card }

pub fn number_in(text: Str) -> Int { text.replace(",", "").to_int() else panic("not a number") }

// All that the page says about the hall.
pub fn hall_figures(tab: BrowserTab) -> List<Text> {
  tab.texts(css(".equation, .pace, .label:not(.takings), footer small, footer :disabled"))
}

// Opens a rack's card, and reads its pairs and its socks.
pub fn counts_at(tab: BrowserTab, place: (Int, Int)) -> (Int, Int) {
  open_rack_card(tab, place)
  line = tab.texts(css(".panel p"))[1]
  ["It", "has", "made", pairs, "pairs", "from", socks, "socks."] =
    line.words().list() else panic("the card says {line}")
  (number_in(pairs), number_in(socks))
}
