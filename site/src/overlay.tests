// What lies over the hall mustn't hide its labels or the buttons.
import test_tabs { BoundingBox, BrowserTab, css, wait }
import ./looking { open_paused, run_trial }

with test_tabs

const laptops: List<(Int, Int)> = [(1366, 650), (1280, 720), (1440, 810)]

const well_label = css(".label", showing: "still to pour")
const strays_label = css(".label", showing: "Tip back")

fn is_inside(inner: BoundingBox, outer: BoundingBox) -> Bool {
  outer.x <= inner.x
    and outer.y <= inner.y
    and inner.x + inner.width <= outer.x + outer.width
    and inner.y + inner.height <= outer.y + outer.height
}

// The page moves its labels on the next frame.
fn resize(tab: BrowserTab, size: (Int, Int)) {
  tab.resize(size.0, size.1)
  wait(100ms)
}

fn is_uncovered(tab: BrowserTab, label: Str) -> Bool {
  box = tab.bounding_box(label)
  is_inside(box, tab.bounding_box(css("canvas")))
    and not tab.bounding_boxes(css(".bar, .panel, .corner")).any(other => other.overlaps(box))
}

// Whether these parts of a card can all be read without scrolling it.
fn shows_all_of(tab: BrowserTab, card: Str, parts: Str) -> Bool {
  (frame, boxes) = (tab.bounding_box(css(card)), tab.bounding_boxes(css("{card} :is({parts})")))
  not boxes.is_empty() and boxes.all(box => is_inside(box, frame))
}

test "on a laptop, the first screen shows the whole guide and the well's label" {
  tab = open_paused()
  for size in laptops {
    resize(tab, size)
    expect tab.texts(well_label) == ["46,688 still to pour"] and is_uncovered(tab, well_label)
    expect shows_all_of(tab, ".guide", "h2, p, li")
  }
}

test "on a laptop, a result shows its chart and the line under it, and leaves the strays' label" {
  set_time_limit(5m)
  tab = open_paused()
  _ = run_trial(tab)
  for size in laptops {
    resize(tab, size)
    expect tab.texts(css("figcaption p"))[0] == "215 misses: large pink checked sock"
    expect shows_all_of(tab, ".trial", ".lines, figcaption p:first-child")
    expect tab.texts(strays_label) == ["229 straysTip back"] and is_uncovered(tab, strays_label)
  }
}
