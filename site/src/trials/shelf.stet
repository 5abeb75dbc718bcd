// Keeps the record book in the browser, where every tab shares it. Each entry is saved by itself,
// so that a bad one spoils no other, and two tabs that save at once both succeed.
import page
import storage
import widgets/dialog
import ../plan/blueprint { Shape }
import ../plan/plan { Plan }
import ./book { Book, Entry, Record, Score }

live records = storage.records<Record>("book", shows_notice: false)

pub live book = Book.read(@records.all)
pub live has_failed = @records.has_failed

pub fn add(plan: Plan, score: Score) {
  var changed = copy @book
  changed.add(page.uuid(), plan, score, Clock.now())
  save(changed)
}

pub action ask_to_delete(entry: Entry) {
  skip if running

  is_agreed = await dialog.confirm(
    "Delete this record?",
    detail: "The belts that scored {entry.score.with_commas()} will be struck from the book.",
    accept: "Delete it",
    decline: "Keep it",
    is_destructive: true,
  )
  if is_agreed { delete(entry.shape) }
}

pub fn delete(shape: Shape) {
  var changed = copy @book
  changed.remove(shape)
  save(changed)
}

fn save(changed: Book) {
  for id in @records.all.keys() {
    if not changed.entries.any(entry => entry.id == id) { @records.remove(id) }
  }

  for entry in changed.entries {
    if not @records.all.has(entry.id) { @records.set(entry.id, entry.record()) }
  }
}
