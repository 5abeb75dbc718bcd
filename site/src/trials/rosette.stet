// The prizes for a trial's score.

pub table Rosette | label: Str | least_score: Int {
  bronze          | "Bronze"   | 20_000
  silver          | "Silver"   | 30_000
  gold            | "Gold"     | 40_000
}

pub fn earned_by(score: Int) -> Rosette? {
  claim (result == :bronze) == (20_000 <= score < 30_000)
  claim (result == :silver) == (30_000 <= score < 40_000)
  claim (result == :gold) == (40_000 <= score)

  Rosette.all.last_where(rosette => rosette.least_score <= score)
}

pub fn next_above(score: Int) -> Rosette? {
  Rosette.all.first_where(rosette => score < rosette.least_score)
}

expect [0, 19_999, 20_000, 29_999, 30_000, 39_999, 40_000].map(next_above)
  == [:bronze, :bronze, :silver, :silver, :gold, :gold, none]
