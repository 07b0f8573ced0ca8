// The part of the floor that's on the screen. Lengths on the screen are in CSS pixels.
import shading { Camera2d }
import vectors { vec2 }
import extra/gestures { Motion }
import ./grid { Area, Place, floor_grid }
import ./shapes { Point }

// When the camera frames an area, it leaves this much more than the area's own size in view.
const headroom = 1.08

pub const largest_tile = 120.0

// `center` is in tiles from the floor's top left corner, and `tile_size` is in pixels.
pub data Camera { center: Point, tile_size: F64, screen: Point }

pub fn Camera.framing(area: Area, screen: Point) -> Camera {
  size = vec2(F64(area.width()), F64(area.height()))
  fit = screen / (size * headroom + vec2(2.0, 2.0))
  center = vec2(F64(area.left), F64(area.top)) + size / 2.0
  Camera { center, tile_size: min(fit.x, fit.y), screen }
}

// Moves part of the way to framing an area. It zooms by ratios, which looks even.
pub fn Camera.glide_toward(edit self, area: Area, seconds: F64) {
  goal = Camera.framing(area, @screen)
  share = 1.0 - (-2.5 * seconds).exp()
  @center = @center.mix(goal.center, share)
  @tile_size *= (goal.tile_size / @tile_size).pow(share)
}

// Pans and zooms, so that what was under a gesture stays under it, as far as the floor allows.
pub fn Camera.follow(edit self, motion: Motion) {
  held = @point_under(vec2(motion.x - motion.dx, motion.y - motion.dy))
  whole_floor = Camera.framing(floor_grid.area(), @screen)
  @tile_size = min(max(@tile_size * motion.scale, whole_floor.tile_size), largest_tile)
  center = held - (vec2(motion.x, motion.y) - @screen / 2.0) / @tile_size
  @center = center.max(vec2(0.0, 0.0)).min(whole_floor.center * 2.0)
}

pub fn Camera.point_under(self, pixel: Point) -> Point {
  @center + (pixel - @screen / 2.0) / @tile_size
}

pub fn Camera.place_under(self, pixel: Point) -> Place {
  point = @point_under(pixel)
  Place { x: point.x.floor().to_int_clamped(), y: point.y.floor().to_int_clamped() }
}

pub fn Camera.middle_place(self) -> Place { @place_under(@screen / 2.0) }

// The view as shaders take it, in tiles.
pub fn Camera.view(self) -> Camera2d {
  size = @screen / @tile_size
  Camera2d { top_left: (@center - size / 2.0).to_f32(), size: size.to_f32() }
}

test "a framed area is centered and wholly in view, on a wide screen or a tall one" {
  screen = each(vec2(1000.0, 600.0), vec2(390.0, 700.0))
  view = Camera.framing(Area { left: 100, top: 50, right: 199, bottom: 129 }, screen).view()
  middle = view.top_left + view.size / 2.0
  expect (middle.x - 150.0).abs() < 0.01 and (middle.y - 90.0).abs() < 0.01
  expect view.size.x > 100.0 and view.size.y > 80.0
  expect view.size.x < 115.0 or view.size.y < 92.0
}

test "zooming keeps the tile under the pointer, and no gesture loses the floor" {
  var camera = Camera { center: vec2(200.0, 100.0), tile_size: 10.0, screen: vec2(800.0, 600.0) }
  expect camera.place_under(vec2(95.0, 415.0)) == Place { x: 169, y: 111 }
  camera.follow(Motion { x: 95.0, y: 415.0, scale: 3.0 })
  expect camera.tile_size == 30.0
    and camera.place_under(vec2(95.0, 415.0)) == Place { x: 169, y: 111 }

  camera.follow(Motion { x: 0.0, y: 0.0, dx: 1e6, dy: -1e6, scale: 0.0 })
  expect camera.center == vec2(0.0, 301.0) and camera.tile_size > 1.0
}
