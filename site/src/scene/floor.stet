// The hall's tiled floor, with the sun coming in through tall windows.
import shading { Rgb, Vec2, floor, modulo, noise, smoothstep, srgb, vec2 }
import ../plan/hall
import ./lens { Lens, coverage, distance_to_box, zigzag }

const tile_size: F32 = 8.0
const pale_tile: Rgb = srgb(0xe4e9e0)
const green_tile: Rgb = srgb(0xd3e0d9)
const grout: Rgb = srgb(0xb0c0bd)
const shade: Rgb = srgb(0xe6ebf2)
const sunshine: Rgb = Rgb { r: 1.16, g: 1.06, b: 0.92 }

pub fn color_at(point: Vec2, lens: Lens) -> Rgb {
  // The tiles are laid corner to corner.
  on_grid = vec2(point.x + point.y, point.x - point.y) / (tile_size * 1.414)
  cell = on_grid.map(floor)
  tile = pale_tile.mix(green_tile, modulo(cell.x + cell.y, 2.0)) * (0.96 + 0.07 * noise(cell * 7.3))
  to_grout = min(zigzag(on_grid.x), zigzag(on_grid.y)) * tile_size - 0.06
  beyond = distance_to_box(point - hall.size / 2.0, hall.size, 10.0)
  tile.mix(grout, coverage(to_grout, lens.pixel) * 0.7)
    * shade.mix(sunshine, sunlight(point, lens.seconds))
    * (1.0 - 0.6 * smoothstep(-40.0, 10.0, beyond))
}

fn sunlight(point: Vec2, seconds: F32) -> F32 {
  across = point.x - point.y * 0.55 - 14.0 * (seconds * 0.01).sin()
  window = smoothstep(0.3, 0.26, zigzag(across / 84.0))
    * smoothstep(0.4, 0.34, zigzag((point.y - 60.0) / 140.0))
  bars = smoothstep(0.01, 0.07, zigzag(across / 16.8 + 0.5))
    * smoothstep(0.01, 0.05, zigzag((point.y - 60.0) / 26.0))
  window * bars * (0.75 + 0.25 * (seconds * 0.17).sin())
}
