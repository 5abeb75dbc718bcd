test "strays stay in the basket until it's brimful, and then one in thirty spills" {
  spilled = List
    .filled_by(5400, index => index)
    .filter(index => (place_in_heap(index * 7, index) - hall.basket).length() > basket_radius)
  expect spilled.first() == 2400 and spilled.size == 100
}
