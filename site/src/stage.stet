// Runs the laundry, and draws it on each frame. The World stays inside one task, and the rest of
// the page knows it by its report.
import browser
import gpu
import graphics
import shading { Vec2 }
import widgets/dialog
import ./bench
import ./camera
import ./report { Report }
import ./scene/scene { Scene, Shot }
import ./tracking
import ./world { World }

pub table Speed | label: Str | factor: F64 {
  slow          | "¼×"       | 0.25
  normal        | "1×"       | 1.0
  quick         | "4×"       | 4.0
  racing        | "20×"      | 20.0
}

// Something for the World to do before the next frame.
pub type Order = refit | tip_strays_back | new_load | follow_sock_near(Vec2) | drop_scene

pub var has_gpu: Bool? = none
pub var report = Report {}
pub var news_of_followed = ""
pub var speed = Speed.normal
pub var is_paused = Window.matches_media("(prefers-reduced-motion: reduce)")
var orders: List<Order> = []
var screen: HTMLCanvasElement? = none

pub fn order(wanted: Order) {
  // A new load throws the quilt away, so no control may order one without asking.
  proved require wanted is not :new_load

  @orders.push(wanted)
}

// The belts wait for the answer, so that the question's count stays true.
pub action ask_for_new_load() {
  skip if running

  if @report.pairs > 0 {
    pairs = @report.pairs.with_noun("pair", "pairs")
    is_agreed = await dialog.confirm(
      "Start a new load?",
      detail: "The quilt's {pairs} will be thrown away.",
      accept: "Throw it away",
      decline: "Keep the quilt",
      is_destructive: true,
    )
    if not is_agreed { return }
  }

  @orders.push(:new_load)
}

pub fn show_on(canvas: HTMLCanvasElement) { @screen = canvas }

pub fn set_speed(chosen: Speed) { (@speed, @is_paused) = (chosen, false) }

pub fn toggle_pause() { @is_paused = not @is_paused }

// A browser may take its GPU away, as after a long sleep, and then have none for a while.
task find_gpu {
  loop {
    @has_gpu = await gpu.start()
    if @has_gpu == true {
      await gpu.lost()
      @has_gpu = none

      // A hidden tab has no frames, so the next one may not come until there's a new GPU.
      order(:drop_scene)
    }

    await sleep(2s)
  }
}

task play {
  var world = World.opening(plan: bench.editor.plan), scene: Scene? = none
  var last_frame = await Window.next_frame()
  loop {
    now = await Window.next_frame()

    // A hidden tab gets no frames, so the gap is limited.
    seconds = min(now - last_frame, 250.0) / 1000.0
    last_frame = now
    for wanted in replace(edit @orders, []) { obey(wanted, edit world, edit scene) }
    if not (@is_paused or ask_for_new_load.running) { world.run(seconds * @speed.factor) }
    @report = Report.on(world)
    if camera.followed is some(sock) { @news_of_followed = tracking.tell(world.laundry, sock) }
    if draw(edit scene, world, F32(now / 1000.0)) is some(followed_at) {
      camera.glide_toward(followed_at, F32(seconds * max(@speed.factor, 1.0)))
    }
  }
}

task follow_plan {
  restart on bench.editor.revision

  order(:refit)
}

fn obey(wanted: Order, edit world: World, edit scene: Scene?) {
  // Only a refit changes the belts, forks and racks, and it takes the player's. A new load keeps
  // them.
  claim identical(world.plan, if wanted is :refit { old bench.editor.plan } else { old world.plan })

  // Only a new load takes away the socks, or the pairs that have been made.
  claim if wanted is not :new_load {
    world.laundry.load == old world.laundry.load and world.laundry.pairs == old world.laundry.pairs
  }

  // Nor does anything else change the counts of a rack that stays.
  claim if wanted is not :new_load {
    every stop, _ in world.laundry.racks {
      world.laundry.counts_at(stop) == (old world.laundry).counts_at(stop)
    }
  }

  match wanted {
    :refit => {
      world.refit(bench.editor.plan)
      if edit scene is some(drawn) { drawn.refit(world.plan) }
    }
    :tip_strays_back => {
      world.tip_strays_back()
      scene = none
    }
    :new_load => {
      (world, scene) = (World.new(Random.below(1_000_000), world.plan), none)
      camera.follow(none)
    }
    :follow_sock_near(point) => camera.follow(tracking.sock_near(world, point))
    :drop_scene => scene = none
  }
}

// A Scene's buffers go with the GPU, and its well is of one queue of socks. So it's made again when
// the GPU comes back, or the queue has grown.
fn draw(edit scene: Scene?, world: World, seconds: F32) -> Vec2? {
  if @has_gpu == true and scene is none { scene = Scene.new(world) }
  canvas = try @screen
  edit drawn = scene else return none
  graphics.resize_to_display(canvas)
  shot = Shot {
    camera: camera.viewpoint.camera(),
    marks: bench.chalk,
    followed: camera.followed,
    seconds,
  }

  drawn.draw(canvas, world, shot)
}
