// A fork decides which socks turn off a belt on to a loop.
import json { Json }
import ./sock { Color, Pattern, Sock, SockSize, Stripe }

// A pattern fork lists the colors, stripes or sizes that turn off. A `coin` fork has been given no
// pattern yet, and sends about half of all socks each way.
pub type Fork = coin | by_color(List<Color>) | by_stripe(List<Stripe>) | by_size(List<SockSize>)
pub Fork is Json

// The same fork, with its list in the order of its card.
pub fn Fork.tidied(self) -> Fork {
  match self {
    :coin => :coin
    :by_color(colors) => :by_color(Color.all.filter(color => colors.has(color)))
    :by_stripe(stripes) => :by_stripe(Stripe.all.filter(stripe => stripes.has(stripe)))
    :by_size(sizes) => :by_size(SockSize.all.filter(size => sizes.has(size)))
  }
}

// `toss` is how the coin fell, which only matters to a coin fork.
pub fn Fork.turns(self, pattern: Pattern, toss: Bool) -> Bool {
  claim if self is :by_color(colors) {
    result == any color in colors { color == pattern.color }
  }

  claim if self is :by_stripe(stripes) {
    result == any stripe in stripes { stripe == pattern.stripe }
  }

  claim if self is :by_size(sizes) {
    result == any size in sizes { size == pattern.size }
  }

  match self {
    :coin => toss
    :by_color(colors) => colors.has(pattern.color)
    :by_stripe(stripes) => stripes.has(pattern.stripe)
    :by_size(sizes) => sizes.has(pattern.size)
  }
}

// However the coin falls, a pattern fork treats twins alike.
pub proof fn keeps_twins_together(fork: Fork, sock: Sock, twin: Sock, toss: Bool, next_toss: Bool) {
  require fork is not :coin and sock.is_twin_of(twin)

  claim fork.turns(sock.pattern, toss) == fork.turns(twin.pattern, next_toss)
}
