// A load of socks, fresh from the wash.
import random
import ./sock { Color, Sock, SockSize, Stripe, Pattern }

pub const full_load = 50_000

// Socks are washed by color, so a load comes in drifts that run through all the colors once in this
// many socks. Each sock strays from the middle of its drift by about `mixing` socks.
const drift_length = 640
const mixing = 110.0

// Every color has an equal share. Stripes and sizes are left to chance, so about half of the
// patterns end up with an odd sock.
pub fn new(seed: Int, count: Size = full_load) -> List<Sock> {
  var rng = random.new(seed), tumbled = List<(F64, Pattern)>()
  for k in 0..count {
    color = Color.all[k % Color.all.size]
    stripe = Stripe.all[rng.below(Stripe.all.size)]
    size = SockSize.all[rng.below(SockSize.all.size)]
    drift = k - k % drift_length + Int(color) * drift_length / Color.all.size
    tumbled.push((F64(drift) + rng.normal() * mixing, Pattern { color, stripe, size }))
  }

  tumbled.sort_by(((place, _)) => place)
  List.filled_by(count, number => Sock { number, pattern: tumbled[number].1 })
}

// A pattern with an odd number of socks has one that can never be paired.
pub fn count_odd_socks(socks: [Sock]) -> Int {
  var unmatched = Set<Pattern>()
  for sock in socks {
    if not unmatched.swap_remove(sock.pattern) { unmatched.add(sock.pattern) }
  }

  unmatched.size
}
