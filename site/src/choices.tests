import ./rules/sock

test "a choice changes the way of its own color, stripe or size, and of no other" (fork: Fork) {
  patterns = sock.all_patterns()
  for choice in of(fork, patterns) {
    expect sorting_of(choice.toggled) == sorting_of(fork)
    for pattern in patterns {
      is_named = [pattern.color.name, pattern.stripe.name, pattern.size.name].has(choice.name)
      expect (choice.toggled.turns(pattern, false) != fork.turns(pattern, false)) == is_named
      if is_named { expect choice.is_chosen == fork.turns(pattern, false) }
    }
  }
}
