// Draws the whole hall, from the floor up.
import browser
import graphics { Frame }
import shading { Camera2d, black }
import ../world { World }
import ./belts { Belts }
import ./floor
import ./lens { Lens }
import ./racks
import ./signs { Signs }
import ./well { Well }

// The parts of the picture that last from one frame to the next.
pub type Scene { belts: Belts, well: Well, signs: Signs }

pub fn Scene.new(world: World) -> Scene {
  Scene {
    belts: Belts.new(world.plan),
    signs: Signs.new(world.plan),
    well: Well.new(world.laundry.unpoured),
  }
}

pub fn Scene.draw(self, canvas: HTMLCanvasElement, world: World, camera: Camera2d, seconds: F32) {
  frame = Frame.new(canvas)
  beats = F32(F64(world.laundry.beat) + world.fraction)
  lens = Lens {
    top_left: camera.top_left,
    pixel: camera.size.y / F32(frame.height),
    beats,
    fraction: F32(world.fraction),
    seconds,
  }

  frame.render_to_screen(black, (edit pass) => {
    pass.camera = camera
    pass.fill(pixel => floor.color_at(pixel.position_2d(), lens))
    @well.draw(edit pass, lens, F32(world.laundry.unpoured.size), world.slack())
    @belts.draw(edit pass, lens, world.laundry.riders)
    @signs.draw(edit pass, lens)
    racks.draw(edit pass, lens, world.laundry, stop => world.plan.spot(stop).at)
  })
}
