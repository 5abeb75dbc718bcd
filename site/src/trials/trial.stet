// A trial runs the opening load through a plan, in a World of its own, and scores it.
import shading { Vec2 }
import ../pace { is_early }
import ../plan/plan { Plan }
import ../rules/laundry { Laundry, Pair }
import ../rules/sock { Color, Pattern, SockSize, Stripe }
import ../world { World, opening_seed }

// Between two reports of its progress, a trial runs for this much of the laundry's time.
const stretch_seconds = 20.0

pub type Trial { world: World }

pub fn Trial.new(take plan: Plan) -> Trial {
  claim identical(result.world.plan, plan) and result.world.laundry.poured == 0

  Trial { world: World.new(opening_seed, plan) }
}

// `percent` is the share of the socks that have been paired or have given up.
pub type Progress = running(percent: Int) | finished(Outcome)

pub fn Trial.advance(edit self) -> Progress {
  claim identical(@world.plan, old @world.plan)

  // There's no result until every sock of the load is in a pair or among the strays.
  claim if result is :finished(outcome) {
    2 * outcome.pairs + outcome.strays == @world.laundry.load.size
  }

  @world.run(stretch_seconds)
  laundry = @world.laundry
  if laundry.has_run_dry() { return :finished(Outcome.of(@world)) }
  :running((2 * laundry.pairs.size + laundry.strays.size) * 100 / laundry.load.size)
}

// How many socks of one pattern weren't paired early.
pub data Misses { pattern: Pattern, count: Int }

// A rack goes by its place in the hall, since the same belts may number their stops differently.
pub data Takings { at: Vec2, pairs: Int }

// `misses` has every pattern, in the order of `all_patterns`.
pub data Outcome { score: Int, pairs: Int, strays: Int, misses: List<Misses>, racks: List<Takings> }

fn Outcome.of(world: World) -> Outcome {
  // The score is the socks that were paired by their own 360th beat.
  claim result.score
    == world.laundry.pairs.count(pair => pair.beat <= pair.waited.poured_at + 360)
      + world.laundry.pairs.count(pair => pair.beat <= pair.passed.poured_at + 360)
  claim result.pairs == world.laundry.pairs.size and result.strays == world.laundry.strays.size

  laundry = world.laundry
  Outcome {
    score: laundry.pairs.sum(early_socks),
    pairs: laundry.pairs.size,
    strays: laundry.strays.size,
    misses: count_misses(laundry),
    racks: world.plan.racks.map(rack => Takings {
      at: world.place_of(rack),
      pairs: laundry.pairs.count(pair => pair.rack == rack),
    }),
  }
}

fn early_socks(pair: Pair) -> Int {
  [pair.waited, pair.passed].count(single => is_early(single, pair.beat))
}

fn count_misses(laundry: Laundry) -> List<Misses> {
  var counts = Map.of(sock.all_patterns(), pattern => (pattern, 0))
  for sock in laundry.load { counts[sock.pattern] += 1 }
  for pair in laundry.pairs { counts[pair.waited.sock.pattern] -= early_socks(pair) }
  counts.map((pattern, count) => Misses { pattern, count })
}

pub fn Outcome.worst_color(self) -> (Color, Int) { worst(Color.all, @misses, it => it.color) }

pub fn Outcome.worst_stripe(self) -> (Stripe, Int) { worst(Stripe.all, @misses, it => it.stripe) }

pub fn Outcome.worst_size(self) -> (SockSize, Int) { worst(SockSize.all, @misses, it => it.size) }

// The kind that has the most misses, and how many. A tie goes to the first.
fn worst<T: Copy + Equal>(kinds: [T], misses: [Misses], kind_of: fn(Pattern) -> T) -> (T, Int) {
  totals = kinds.map(kind => {
    (kind, misses.filter(it => kind_of(it.pattern) == kind).sum(it => it.count))
  })

  totals.max_by(((_, total)) => total) else panic("there are no kinds")
}
