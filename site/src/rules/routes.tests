import ./load

test "a coin fork sends about half of the socks each way, and so parts twins" {
  stop = Stop { next: 1, branch: Branch { fork: :coin, first: 2 } }
  socks = load.new(1, count: 4000)
  twins = socks.filter(sock => sock.is_twin_of(socks[0]))
  expect 1900 < socks.count(sock => stop.next_for(sock, sock.number / 3) == 2) < 2100
  expect Set.of(twins.map(sock => stop.next_for(sock, 0))) == Set.of([1, 2])
}

test "a pattern fork turns what it lists on to the loop, and the rest go straight on" (
  sock: Sock,
  beat: Int,
) {
  stop = Stop { next: 1, branch: Branch { fork: :by_size([:small]), first: 2 } }
  expect stop.next_for(sock, beat) == if sock.pattern.size == :small { 2 } else { 1 }
}
