test "a sock is found wherever it is" {
  laundry = World.opening().laundry
  (rider, pair) = (laundry.riders[laundry.riders.size - 37], laundry.pairs[5])
  MapEntry { key: stop, value: rack } = laundry.racks.entry_list()[2]
  expect find(laundry, rider.single.sock) == :riding(rider)
  expect find(laundry, rack.waiters[1].single.sock) == :hanging(stop, rack.waiters[1])
  expect find(laundry, pair.waited.sock) == :paired(5)
    and find(laundry, pair.passed.sock) == :paired(5)
  expect find(laundry, laundry.strays[7].sock) == :stray(7)
  expect find(laundry, laundry.unpoured[0]) == :unpoured

  // Three socks are poured at each of a second's twelve beats.
  expect tell(laundry, rider.single.sock) == "It has been looking for its twin for 1 second."
}
