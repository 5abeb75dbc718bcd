// Draws the whole hall, from the floor up.
import browser
import graphics { Frame }
import shading { Camera2d, Vec2, black }
import ../marks { Mark }
import ../plan/plan { Plan }
import ../rules/sock { Sock }
import ../world { World }
import ./basket
import ./belts { Belts }
import ./chalk
import ./floor
import ./lens { Lens }
import ./patchwork { Patchwork }
import ./racks
import ./rolls
import ./signs { Signs }
import ./spotlight
import ./well { Well }

// The parts of the picture that last from one frame to the next.
pub type Scene { belts: Belts, well: Well, signs: Signs, patchwork: Patchwork }

pub fn Scene.new(world: World) -> Scene {
  Scene {
    belts: Belts.new(world.plan),
    signs: Signs.new(world.plan),
    patchwork: Patchwork.new(world.quilt),
    well: Well.new(world.laundry.unpoured),
  }
}

pub fn Scene.refit(edit self, plan: Plan) { (@belts, @signs) = (Belts.new(plan), Signs.new(plan)) }

// What to show of the world. `seconds` is the page's own clock.
pub data Shot { camera: Camera2d, marks: List<Mark>, followed: Sock?, seconds: F32 }

// Returns where the followed sock is, if there is one.
pub fn Scene.draw(edit self, canvas: HTMLCanvasElement, world: World, shot: Shot) -> Vec2? {
  Shot { camera, marks, followed, seconds } = shot
  var followed_at: Vec2? = none
  frame = Frame.new(canvas)
  lens = Lens.on(world, camera.top_left, camera.size.y / F32(frame.height), seconds)
  frame.render_to_screen(black, (edit pass) => {
    pass.camera = camera
    pass.fill(pixel => floor.color_at(pixel.position_2d(), lens))
    @well.draw(edit pass, lens, F32(world.laundry.unpoured.size), world.slack())
    @patchwork.draw(edit pass, lens, world.quilt)
    basket.draw_wicker(edit pass, lens, world.place_of(world.plan.chute))
    @belts.draw(edit pass, lens, world.laundry.riders)
    @signs.draw(edit pass, lens)
    racks.draw(edit pass, lens, world, @belts.falling(world.laundry.riders, lens))
    basket.draw_strays(edit pass, lens, world)
    rolls.draw(edit pass, lens, world.quilt)
    if followed is some(sock) {
      followed_at = spotlight.draw(edit pass, lens, world, @belts, sock)
    }

    chalk.draw(edit pass, lens, marks)
  })

  followed_at
}
