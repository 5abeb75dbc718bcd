// The record book, which has the five best trials.
import json { Json }
import ../plan/blueprint { Blueprint, Shape }
import ../plan/layouts
import ../plan/plan { Plan }
import ../rules/load { full_load }

pub const places = 5

pub type Score = Int where 0 <= it <= full_load

// An entry as it's saved.
pub data Record { score: Score, finished: Moment, belts: Blueprint }
pub Record is Json

pub type Entry {
  pub readonly id: Text,
  pub readonly score: Score,
  pub readonly finished: Moment,
  pub readonly plan: Plan,
  pub readonly shape: Shape,
}
  claim @shape == Shape.of(@plan)

// It's none if the record's belts break a rule.
pub fn Entry.read(id: Str, record: Record) -> Entry? {
  plan = record.belts.build(layouts.bare_ring()) catch _ { return none }
  Entry { id, score: record.score, finished: record.finished, shape: Shape.of(plan), plan }
}

fn Entry.beats(self, other: Entry) -> Bool {
  if @score != other.score { return @score > other.score }
  if @plan.racks.size != other.plan.racks.size { return @plan.racks.size < other.plan.racks.size }
  @finished < other.finished
}

// Highest score first, then fewest racks, then earliest.
spec fn may_come_before(first: Entry, second: Entry) -> Bool {
  first.score >= second.score
    and if first.score == second.score {
      first.plan.racks.size <= second.plan.racks.size
        and if first.plan.racks.size == second.plan.racks.size { first.finished <= second.finished }
    }
}

pub type Book { pub readonly entries: List<Entry> = [] }
  claim @entries.size <= 5
  claim every later in 0..@entries.size {
    every earlier in 0..later { may_come_before(@entries[earlier], @entries[later]) }
  }
  // The same belts are entered only once.
  claim every later in 0..@entries.size {
    every earlier in 0..later { @entries[earlier].shape != @entries[later].shape }
  }

// Two tabs that save at once may leave six records, or the same belts twice, so each is entered
// afresh. A bad one is left out.
pub fn Book.read(records: Map<Text, Record>) -> Book {
  var book = Book {}
  entries = records.keys().filter_map(id => Entry.read(id, records[id]))
  for entry in entries.sorted_by(it => (it.finished, it.id[..])) { book.enter(entry) }
  book
}

fn Book.enter(edit self, take entry: Entry) {
  spec is_new = every other in old @entries { other.shape != (old entry).shape }
  spec ahead = (old @entries).count(other => may_come_before(other, old entry))

  // New belts go in behind those that they don't beat, and the last of six drops out.
  claim if is_new {
    all = (old @entries)[..ahead] + [old entry] + (old @entries)[ahead..]
    identical(@entries[..], all[..min(all.size, 5)])
  } else {
    identical(self, old self)
  }

  // Whatever is tried, no record is lost but to five that are as good.
  claim every was in old @entries {
    @entries.any(it => identical(it, was))
      or (@entries.size == 5 and @entries.all(it => it.score >= was.score))
  }

  if @place_of(entry.shape) is not none { return }
  at = @entries.find_where(other => entry.beats(other)) else @entries.size
  @entries.insert(at, entry)
  @entries.truncate(places)
}

// Enters a trial that has just finished.
pub fn Book.add(edit self, id: Str, plan: Plan, score: Score, now: Moment) {
  shape = Shape.of(plan)

  // The same belts always get the same score, so an entry that has another has been tampered with.
  if @entries.any(it => it.shape == shape and it.score != score) { @remove(shape) }

  // It comes after those that it ties with, even if the device's clock has been put back.
  ties = @entries.filter(it => it.score == score)
  finished = ([now] + ties.map(it => it.finished + 1ms)).max() else now
  @enter(Entry { id, score, finished, plan, shape })
}

pub fn Book.remove(edit self, shape: Shape) {
  claim identical(@entries, (old @entries).filter(entry => entry.shape != shape))

  @entries.retain(entry => entry.shape != shape)
}

// The best is in place 1.
pub fn Book.place_of(self, shape: Shape) -> Int? {
  claim match result {
    some(place) => 1 <= place <= @entries.size and @entries[place - 1].shape == shape
    none => every entry in @entries { entry.shape != shape }
  }

  (try @entries.find_where(entry => entry.shape == shape)) + 1
}

pub fn Entry.record(self) -> Record {
  Record { score: @score, finished: @finished, belts: Blueprint.of(@plan) }
}
