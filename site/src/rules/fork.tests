const teal_dots = Pattern { color: :teal, stripe: :dotted, size: :small }

test "a pattern fork turns off what it lists, however the coin falls" (toss: Bool) {
  expect Fork.by_color([:red, :teal]).turns(teal_dots, toss)
  expect Fork.by_stripe([:dotted]).turns(teal_dots, toss)
  expect Fork.by_size([:small]).turns(teal_dots, toss)
  expect not Fork.by_color([]).turns(teal_dots, toss)
  expect not Fork.by_stripe([:plain]).turns(teal_dots, toss)
  expect not Fork.by_size([:medium, :large]).turns(teal_dots, toss)
}

test "a coin fork goes by the toss alone" (pattern: Pattern, toss: Bool) {
  expect Fork.coin.turns(pattern, toss) == toss
}
