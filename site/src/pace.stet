// Measures how good the forks are: the share of socks that find their twins early.
import ./rules/laundry { Pair, beats_per_second }
import ./rules/rack { Single }

pub const early_seconds = 30

// About one drift of colors, so that the share doesn't swing with them.
const batch_seconds = 18

pub fn is_early(single: Single, paired_at: Int) -> Bool {
  paired_at - single.poured_at <= early_seconds * beats_per_second
}

// The socks that were poured in one second, and how many of them have been paired early.
data Cohort { poured: Int = 0, early: Int = 0 }

pub type Pace { cohorts: List<Cohort> = [] }

pub fn Pace.new() -> Pace { Pace {} }

// Call this for every beat, in order.
pub fn Pace.record(edit self, beat: Int, poured: Int, pairs: [Pair]) {
  while @cohorts.size <= beat / beats_per_second { @cohorts.push(Cohort {}) }
  @cohorts[beat / beats_per_second].poured += poured
  for pair in pairs {
    for single in [pair.waited, pair.passed] {
      if is_early(single, beat) { @cohorts[single.poured_at / beats_per_second].early += 1 }
    }
  }
}

// The percentage for the latest batch that has had its time, or for the one before it by this many
// seconds. It's none if nothing was poured then.
pub fn Pace.percent(self, seconds_ago: Int = 0) -> Int? {
  end = max(@cohorts.size - 1 - early_seconds - seconds_ago, 0)
  batch = @cohorts[max(end - batch_seconds, 0)..end]
  poured = batch.sum(cohort => cohort.poured)
  if poured == 0 { none } else { batch.sum(cohort => cohort.early) * 100 / poured }
}

// The percentages over the last four minutes, oldest first.
pub fn Pace.trend(self) -> List<Int> {
  List.filled_by(60, k => (59 - k) * 4).filter_map(ago => @percent(seconds_ago: ago))
}
