// Picks out the sock that's being followed, and its twins.
import graphics { RenderPass }
import shading { Vec2, gray, smoothstep, white }
import ../marks { Mark }
import ../plan/hall
import ../rules/sock { Sock }
import ../tracking { Whereabouts }
import ../world { World }
import ./basket
import ./belts { Belts }
import ./chalk
import ./knit { Cloth }
import ./lens { Lens }
import ./racks
import ./rolls

// Returns where the sock is.
pub fn draw(edit pass: RenderPass, lens: Lens, world: World, belts: Belts, sock: Sock) -> Vec2 {
  found = tracking.find(world.laundry, sock)
  cloth = cloth_of(found, lens, world, belts)
  at = cloth?.at
    else if found is :paired(index) { place_of_pair(index, lens, world) } else { hall.well }
  pass.fill_with_alpha(:multiply, pixel => {
    white.mix(gray(0.45), smoothstep(5.0, 16.0, (pixel.position_2d() - at).length())).opaque()
  })

  // They're drawn again on dark discs, so that they stand out from the crowd.
  var cloths = twins_of(sock, lens, world, belts)
  var rings = cloths.map(twin => Mark { at: twin.at, radius: 2.1, tone: :neutral, is_ring: true })
  rings.push(Mark { at, radius: 2.8, tone: :ready, is_ring: true })
  if cloth is some(followed) { cloths.push(Cloth { ..followed, scale: 1.35 }) }
  chalk.draw(
    edit pass,
    lens,
    rings.map(ring => Mark { ..ring, tone: :dark, is_ring: false }) + rings,
  )
  knit.draw(edit pass, lens, cloths)
  at
}

fn cloth_of(found: Whereabouts, lens: Lens, world: World, belts: Belts) -> Cloth? {
  match found {
    :riding(rider) => belts.cloth_of(rider, lens)
    :hanging(stop, waiter) => racks.cloth_of(waiter, stop, world.place_of(stop), lens)
    :stray(index) => basket.cloth_of(world.laundry.strays[index], index, world, lens)
    :paired(_) | :unpoured => none
  }
}

fn place_of_pair(index: Int, lens: Lens, world: World) -> Vec2 {
  quilt = world.quilt
  square = quilt.squares[index]
  roll = quilt.rolls.first_where(it => it.square == square) else return quilt.place_of(square)
  rolls.ball_of(roll, quilt, lens).center()
}

fn twins_of(sock: Sock, lens: Lens, world: World, belts: Belts) -> List<Cloth> {
  var twins = List<Whereabouts>()
  for rider in world.laundry.riders {
    if rider.single.sock.is_twin_of(sock) and rider.single.sock != sock {
      twins.push(:riding(rider))
    }
  }

  for stop, rack in world.laundry.racks {
    for waiter in rack.waiters {
      if waiter.single.sock.is_twin_of(sock) and waiter.single.sock != sock {
        twins.push(:hanging(stop, waiter))
      }
    }
  }

  twins.filter_map(twin => cloth_of(twin, lens, world, belts))
}
