test "a load has fifty thousand numbered socks, of every pattern, and an equal share of each color" {
  socks = new(1)
  expect socks.size == 50_000
  expect Set.of(socks.map(sock => sock.number)).size == 50_000
  expect Set.of(socks.map(sock => sock.pattern)).size == 192
  for color in Color.all {
    expect socks.count(sock => sock.pattern.color == color) == 6250
  }
}

test "the seed decides the load" {
  expect new(1, count: 100) == new(1, count: 100)
  expect new(1, count: 100) != new(2, count: 100)
}
