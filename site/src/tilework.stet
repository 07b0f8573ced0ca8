// The shader for the floor. From afar each tile is a spot of color. Closer in it becomes a glazed
// tile in grout, and closer still it shows its arrow and its grain.
import graphics { Grid, Texture }
import math { tau }
import shading {
  Rgb, Vec2, direction, floor, gray, noise, random, saturate, smoothstep, vec2, white,
}
import ./faces { Face }
import ./palette

// A point on a tile. `offset` is from the tile's middle, and `pixel` is the width of one of the
// screen's. Both are in tiles.
data Spot { offset: Vec2, pixel: F32 }

// How much of this pixel is covered by a shape whose edge is this far away, or negative inside it.
fn Spot.cover(self, distance: F32) -> F32 { saturate(0.5 - distance / @pixel) }

// `colors` has each face's flat color. `tile_size` is in CSS pixels, so it decides what's legible.
pub fn color_at(at: Vec2, pixel: F32, tile_size: F32, faces: Grid<Face>, colors: Texture) -> Rgb {
  size = vec2(F32(faces.width), F32(faces.height))
  if min(min(at.x, at.y), min(size.x - at.x, size.y - at.y)) < 0 { return palette.void }

  corner = at.map(floor)
  (x, y) = (corner.x.to_int_clamped(0, 4096), corner.y.to_int_clamped(0, 4096))
  face = faces.at(x, y)
  spot = Spot { offset: at - corner - 0.5, pixel }
  if face.code.is_wall() { return wall(face, spot, at) }

  // Only the pixels that straddle two tiles blend them, which keeps a small tile crisp.
  blend = spot.offset.map(d => shading.sign(d) * max(0.5 - (0.5 - d.abs()) / pixel, 0))
  var color = colors.sample((corner + 0.5 + blend) / size).rgb()
  closeness = smoothstep(4, 11, tile_size)
  if closeness > 0 {
    color = color.mix(
      close_up(face, spot, random(y * 4099 + x), smoothstep(10, 20, tile_size)),
      closeness,
    )
  }

  if face.aim != 0 { color = with_signs(color, face, at, pixel, tile_size) }
  with_border(color, face, spot) + spilled_light(at, size, colors) * (1 - face.presence)
}

// `quirk` is a number of the tile's own, so that no two look quite alike.
fn close_up(face: Face, spot: Spot, quirk: F32, detail: F32) -> Rgb {
  edge = rounded_square(spot.offset, 0.475, 0.09)
  needle = arrow(spot.offset.rotate(direction(-face.angle)))
  bare = face.bare_color() * (1.05 + quirk * 0.25 + spot.cover(needle + 0.012) * detail * 2.2)

  // A new tile grows from its middle.
  glazed = spot.cover(rounded_square(spot.offset, 0.1 + 0.375 * face.presence, 0.09))
    * saturate(face.presence * 4)
  color = bare.mix(glazed_tile(face, spot, quirk, edge, needle, detail), glazed)
  palette.grout.mix(color, spot.cover(edge))
}

fn glazed_tile(face: Face, spot: Spot, quirk: F32, edge: F32, needle: F32, detail: F32) -> Rgb {
  // The light is at the top left, and catches the bevel on that side.
  slant = -(spot.offset.x + spot.offset.y)
  bevel = smoothstep(-0.07, 0, edge) * shading.clamp(slant * 3, -1, 1)
  base = face.glazed_color
  var color = base * (0.94 + quirk * 0.12 + slant * 0.16 + bevel * 0.3) + gray(max(bevel, 0) * 0.05)

  // The arrow is dark on a pale tile, and pale on a dark one.
  ink = palette.shade(face.ramp, 3)
    .mix(palette.shade(face.ramp, 0), smoothstep(1.4, 1.7, face.tone))
  color = color.mix(ink, spot.cover(needle) * detail * 0.92)

  hub = spot.offset.length()
  color = color.mix(ink, spot.cover(hub - 0.15) * detail)
  color.mix(
    bead(palette.bead(face.code.grain()), spot.offset / 0.115),
    spot.cover(hub - 0.115) * detail,
  )
}

// Until a tile's own arrow can be read, large ones are strewn over the aimed tiles. Each spans a
// power of two of them, so that they keep their places as the floor is zoomed.
fn with_signs(color: Rgb, face: Face, at: Vec2, pixel: F32, tile_size: F32) -> Rgb {
  span = shading.exp(floor(shading.log2(36 / tile_size)) * shading.ln(2))
  sign = Spot { offset: (at / span).map(shading.fract) - 0.5, pixel: pixel / span }
  needle = arrow(sign.offset.rotate(direction(-F32(face.aim) * tau / 4)))
  ink = palette.aim(face.aim).mix(palette.grout, face.presence)
  color.mix(ink, sign.cover(needle) * smoothstep(17, 13, tile_size))
}

// A glass bead, at a point that's measured in its radii.
pub fn bead(color: Rgb, at: Vec2) -> Rgb {
  from_light = (at + 0.35).length()
  color * (1.35 - from_light * 0.6) + white * smoothstep(0.42, 0.1, from_light) * 0.7
}

fn wall(face: Face, spot: Spot, at: Vec2) -> Rgb {
  sheen = 0.62 + noise(at * 0.06) * 0.6 + noise(vec2(at.x * 0.7, at.y * 9)) * 0.07
  lit = spot.cover(to_border(face.borders & 0b1001, spot.offset) - 0.14)
  shaded = spot.cover(to_border(face.borders & 0b0110, spot.offset) - 0.14)
  palette.brass * sheen * (1 + lit * 0.7) * (1 - shaded * 0.7)
}

// A seam is a gold wire in a dark groove. It never gets too thin to see.
fn with_border(color: Rgb, face: Face, spot: Spot) -> Rgb {
  distance = to_border(face.borders, spot.offset)
  width = max(0.05, spot.pixel * 0.7)
  if not face.code.is_occupied() {
    return color.mix(palette.paint(face.code.order()) * 0.3, spot.cover(distance - width))
  }

  color
    .mix(palette.grout, spot.cover(distance - width * 2.2) * 0.85)
    .mix(palette.gold, spot.cover(distance - width))
}

// The mosaic lights the bare floor around it. Several samples hide the squares of a small mipmap.
fn spilled_light(at: Vec2, size: Vec2, colors: Texture) -> Rgb {
  var sum = shading.black
  for k in 0..6 {
    sum += colors.sample((at + direction(F32(k) * 1.047 + 0.3) * 5) / size, 3.4).rgb()
  }

  sum * 0.02
}

// ## Distances

fn rounded_square(at: Vec2, half_width: F32, radius: F32) -> F32 {
  beyond = at.abs() - (half_width - radius)
  beyond.max(Vec2.zero()).length() + min(max(beyond.x, beyond.y), 0) - radius
}

// It points north.
fn arrow(at: Vec2) -> F32 {
  (folded, tip) = (vec2(at.x.abs(), at.y), vec2(0, -0.35))
  min(to_stroke(folded, tip, vec2(0, 0.3)), to_stroke(folded, tip, vec2(0.14, -0.21))) - 0.034
}

fn to_stroke(at: Vec2, from: Vec2, to: Vec2) -> F32 {
  along = saturate((at - from).dot(to - from) / (to - from).length_squared())
  (at - from.mix(to, along)).length()
}

// To the nearest of the sides that have a bit in `borders`.
fn to_border(borders: u32, at: Vec2) -> F32 {
  var nearest: F32 = 9
  if borders & 1 != 0 { nearest = min(nearest, 0.5 + at.y) }
  if borders & 2 != 0 { nearest = min(nearest, 0.5 - at.x) }
  if borders & 4 != 0 { nearest = min(nearest, 0.5 - at.y) }
  if borders & 8 != 0 { nearest = min(nearest, 0.5 + at.x) }
  nearest
}
