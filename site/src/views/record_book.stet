// The record book, which opens over the hall.
import icons { Icon }
import widgets/dialog
import ../bench
import ../trials/book { Entry, places }
import ../trials/rosette
import ../trials/shelf
import ./rosette_icon { RosetteIcon }
import ./sketch { Sketch }

var is_open = false

pub fn open() { @is_open = true }

pub table ordinal(place: Int) -> Str {
  1    => "first"
  2    => "second"
  3    => "third"
  4    => "fourth"
  else => "fifth"
}

pub view RecordBook() {
  if not @is_open { return }
  <dialog.Dialog class="book" aria-label="Record book" on.close={@is_open = false}>
    <h2>"Record book"</h2>
    <button class="ghost icon small close" aria-label="Close the book" on.click={@is_open = false}>
      <Icon name={icons.x}/>
    </button>
    if shelf.book.entries.is_empty() {
      <p class="muted">
        "It's still blank. Put your belts on trial, and the {places} best are kept here."
      </p>
    }
    <ol tabindex="-1">
      for k, entry in shelf.book.entries key entry.id { <Line place={k + 1} entry={entry}/> }
    </ol>
  </dialog.Dialog>
}

view Line(place: Int, entry: Entry) {
  prize = rosette.earned_by(entry.score)

  fn lay_out() {
    bench.bring_back(entry.plan)
    @is_open = false
  }

  <li>
    <span class="place">{place}</span>
    <div class="picture"><Sketch plan={entry.plan}/></div>
    <div class="feat">
      <RosetteIcon rosette={prize}/>
      <p>
        <strong>{entry.score.with_commas()}</strong>
        <span>
          " {prize?.label else "No rosette"}, {entry.plan.racks.size.with_noun("rack", "racks")}"
        </span>
      </p>
    </div>
    <div class="buttons">
      <button class="small" aria-label="Lay out the {ordinal(place)}" on.click={lay_out()}>
        "Lay out"
      </button>
      <button
        class="ghost icon small"
        aria-label="Delete the {ordinal(place)}"
        on.click={shelf.ask_to_delete(entry)}
      >
        <Icon name={icons.trash_2}/>
      </button>
    </div>
  </li>
}
