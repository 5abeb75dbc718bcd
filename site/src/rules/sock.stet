// Socks, and the patterns that tell them apart.

pub type Color = red | orange | yellow | green | teal | blue | purple | pink
pub type Stripe = plain | banded | pinstriped | zigzag | dotted | argyle | checked | candy
pub type SockSize = small | medium | large

// Two socks are twins if they have the same Pattern.
pub data Pattern { color: Color, stripe: Stripe, size: SockSize }

// `number` tells a sock from its twins, so that each one can be followed through the laundry.
pub data Sock { number: Int, pattern: Pattern }

pub fn Sock.is_twin_of(self, other: Sock) -> Bool {
  claim result
    == (@pattern.color == other.pattern.color
      and @pattern.stripe == other.pattern.stripe
      and @pattern.size == other.pattern.size)

  @pattern == other.pattern
}

pub fn Pattern.describe(self) -> Text { "{@size.name} {@color.name} {@stripe.name} sock" }

expect Pattern { color: :teal, stripe: :dotted, size: :small }.describe()
  == "small teal dotted sock"

pub fn all_patterns() -> List<Pattern> {
  var patterns = List<Pattern>()
  for color in Color.all {
    for stripe in Stripe.all {
      for size in SockSize.all { patterns.push(Pattern { color, stripe, size }) }
    }
  }

  patterns
}

expect Set.of(all_patterns()).size == 192
