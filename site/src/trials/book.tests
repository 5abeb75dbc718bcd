import shading { vec2 }
import ../helpers/plans { run_to_end, with_backward_loop }
import ../plan/blueprint { Place }

const noon = Moment.from_ms(1_800_000_000_000)

fn summary(book: Book) -> List<(Int, Int)> {
  book.entries.map(entry => (Int(entry.score), Int(entry.plan.racks.size)))
}

fn records_of(book: Book) -> Map<Text, Record> {
  Map.of(book.entries, entry => (entry.id, entry.record()))
}

test "of six trials, the book keeps the best five, with fewer racks first at the same score" {
  set_time_limit(5m)
  var unused_loop = with_backward_loop(layouts.starter(), :by_color([]))
  _ = unused_loop.add_rack(vec2(118.0, 95.0))
  plans = [
    layouts.bare_ring(),
    unused_loop,
    layouts.starter(),
    with_backward_loop(layouts.starter(), :by_color([:pink])),
    with_backward_loop(layouts.starter(), :coin),
    layouts.lay_out(:rainbow, layouts.starter()),
  ]

  var book = Book {}
  for k, plan in plans {
    book.add("{k}", plan, run_to_end(plan).score, noon)
    expect book.place_of(Shape.of(plan)) is not none
  }

  best = [(24_528, 8), (17_501, 7), (17_413, 7), (16_515, 7), (16_515, 8)]
  expect summary(book) == best
  book.add("again", plans[0], 0, noon)
  expect summary(book) == best and book.place_of(Shape.of(plans[0])) is none
  expect summary(Book.read(records_of(book))) == best
}

// There are twelve of these belts, which have from one to three racks, and three scores between
// them.
type Belts = Int where 0 <= it < 12

fn plan_of(belts: Belts) -> Plan {
  racks = List.filled_by(belts % 3 + 1, k => Place { belt: 0, stop: 70 + belts + k * 11 })
  Blueprint { loops: [], racks }.build(layouts.bare_ring()) catch _ { panic("it was refused") }
}

fn score_of(belts: Belts) -> Score { belts / 5 * 100 }

// `clock` is what the device's clock says, which may go backward.
type Step = tried(Belts, clock: u8) | delete(Belts) | reload

test "the book is like a plain list that's sorted and cut after each trial" (steps: List<Step>) {
  set_time_limit(2m)
  var book = Book {}, model = List<Belts>()
  for k, step in steps[..min(steps.size, 30)] {
    match step {
      :tried(belts, clock) => {
        book.add("{99 - k}", plan_of(belts), score_of(belts), noon + 1s * clock)
        if not model.has(belts) { model.push(belts) }
        model.sort_by(it => (-score_of(it), it % 3))
        model.truncate(5)
      }
      :delete(belts) => {
        book.remove(Shape.of(plan_of(belts)))
        model.retain(it => it != belts)
      }
      :reload => book = Book.read(records_of(book))
    }

    expect book.entries.map(entry => entry.plan) == model.map(plan_of)
  }
}

fn record_of(belts: Belts, seconds: Int) -> Record {
  Record {
    score: score_of(belts),
    finished: noon + 1s * seconds,
    belts: Blueprint.of(plan_of(belts)),
  }
}

test "a bad record is left out, and so are a sixth and a repeat, which two tabs may leave" {
  var records = Map.of([Belts(0), 1, 2, 5, 6, 10], belts => ("{belts}", record_of(belts, 5)))
  records["earlier"] = record_of(6, 1)
  records["bad"] = record_of(11, 1)
  records["bad"].belts.racks.push(Place { belt: 1, stop: 0 })
  expect Book.read(records).entries.map(entry => entry.id) == ["10", "earlier", "5", "0", "1"]
}

test "a score that has been tampered with is put right when its belts are tried" {
  var book = Book {}
  book.add("forged", plan_of(0), 45_000, noon)
  book.add("true", plan_of(0), 100, noon)
  expect summary(book) == [(100, 1)]
}
