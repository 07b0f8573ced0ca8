// What's drawn over the tiles: the springs, the traveling grains, and the brush's outline.
import shading { Quad, Rgb, Rgba, Vec2, exp, fract, saturate, smoothstep, vec2, white }
import ./engine { Survey }
import ./grid { Place, floor_grid }
import ./mosaic { Flow }
import ./palette
import ./tilework

// A grain or a spring shines out to this many radii from its middle.
const reach: F32 = 3.5

pub type Kind = grain | spring | faint_spring | outline

// `liveliness` is how brightly a grain shows, or how strongly a spring ripples.
pub data Marker { kind: Kind, at: Vec2, radius: F32, glaze: u32 = 0, liveliness: F32 = 1 }

// Markers keep a least size on the screen, so that they can be found from far away. A spring that's
// waiting its turn doesn't show yet.
pub fn springs(survey: Survey, tile_size: F32) -> List<Marker> {
  survey.springs.filter(((_, flow)) => flow != :waiting).map(((spring, flow)) => Marker {
    at: middle_of(spring.place),
    radius: max(0.62, least_radius(flow, tile_size) / tile_size),
    glaze: u32(Int(spring.glaze)),
    kind: :spring,
    liveliness: if flow == :pouring { 1 } else { 0 },
  })
}

// The springs that are waiting or have yet to come again. Those on one tile share a marker.
pub fn faint_springs(survey: Survey, tile_size: F32) -> List<Marker> {
  waiting = survey.springs.filter(((_, flow)) => flow == :waiting).map(((spring, _)) => spring)
  glazes = Map.of(waiting + survey.springs_to_come, spring => (spring.place, spring.glaze))
  glazes.map((place, glaze) => Marker {
    at: middle_of(place),
    radius: max(0.62, least_radius(:waiting, tile_size) / tile_size),
    glaze: u32(Int(glaze)),
    kind: :faint_spring,
    liveliness: 0,
  })
}

// In pixels. A spring that has stopped grows with the lace around it, until the arrows can be read.
fn least_radius(flow: Flow, tile_size: F32) -> F32 {
  if flow == :pouring { 8 } else { (tile_size * 1.7).clamp(8, 15) }
}

// `progress` is how far each has got from its last tile to its present one.
pub fn travelers(survey: Survey, tile_size: F32, progress: F32, brightness: F32) -> List<Marker> {
  survey.travelers.map(grain => {
    (from, to) = (floor_grid.place_of(grain.tile_a_beat_ago()), floor_grid.place_of(grain.tile))
    Marker {
      at: middle_of(from).mix(middle_of(to), smoothstep(0.15, 1, progress)),
      radius: max(0.23, 3 / tile_size),
      glaze: u32(Int(grain.glaze)),
      kind: :grain,
      liveliness: brightness,
    }
  })
}

pub fn outline(center: Place, radius: F64) -> Marker {
  Marker { kind: :outline, at: middle_of(center), radius: F32(radius) }
}

fn middle_of(place: Place) -> Vec2 { vec2(F32(place.x), F32(place.y)) + 0.5 }

pub fn Marker.quad(self) -> Quad {
  Quad.square(@at, if @kind == :outline { @radius + 3 } else { @radius * reach })
}

// The color is premultiplied, so that one marker can both cover and shine. `pixel` is in tiles.
pub fn Marker.color_at(self, at: Vec2, pixel: F32, time: F32) -> Rgba {
  (offset, blur) = ((at - @at) / @radius, pixel / @radius)
  match @kind {
    :grain => @grain_color(offset, blur)
    :spring => @spring_color(offset, blur, time)
    :faint_spring => faded(@spring_color(offset, blur, time))
    :outline => outline_color((offset.length() - 1).abs() / blur)
  }
}

// It loses more of its light than of its cover, so that it can still be made out on pale lace.
fn faded(color: Rgba) -> Rgba { Rgba { ..color * 0.2, a: color.a * 0.75 } }

fn outline_color(pixels_away: F32) -> Rgba {
  over(
    over(shading.transparent, palette.grout, inside(2.2, pixels_away, 1)),
    white,
    inside(0.8, pixels_away, 1),
  )
}

fn Marker.grain_color(self, offset: Vec2, blur: F32) -> Rgba {
  distance = offset.length()
  light = palette.shade(@glaze, 2)
  halo = (light * exp(-distance * 1.1) * smoothstep(reach, 1.5, distance) * 1.6).with_alpha(0)

  // It has a dark rim and a pale one, so that it stands out on a tile of any shade.
  var color = over(halo, palette.grout, inside(1.32, distance, blur))
  color = over(color, white, inside(1.12, distance, blur))
  over(color, tilework.bead(light, offset), inside(0.9, distance, blur)) * @liveliness
}

// It's a gold collar round its tile. From afar, when that tile is too small to see, it's a jewel.
fn Marker.spring_color(self, offset: Vec2, blur: F32, time: F32) -> Rgba {
  distance = offset.length()
  age = fract(time * 0.6)
  ripple =
    inside(0.1, (distance - 1 - age * 2.3).abs(), blur + 0.1) * (1 - age) * (1 - age) * @liveliness
  var color = palette.shade_at(@glaze, 2.7).opaque() * ripple

  as_jewel = smoothstep(0.7, 1.1, @radius)
  color =
    over(color, tilework.bead(palette.bead(@glaze), offset), inside(1, distance, blur) * as_jewel)

  // One that has stopped has no ripples to catch the eye. So its collar is broader, and a dark
  // band parts it from the lace. Close up that's narrower, to leave the arrows around it in view.
  stillness = 1 - @liveliness
  band = inside(0.25 + as_jewel * 0.35, (distance - 1.1).abs(), blur)
  color = over(color, palette.grout, band * stillness)
  off_collar = (distance - 0.92).abs() - 0.08 * stillness
  color = over(color, palette.grout, inside(0.14 + as_jewel * 0.22, off_collar, blur))
  over(
    color,
    palette.gold * (0.9 - (offset.x + offset.y) * 0.25),
    inside(0.08 + as_jewel * 0.05, off_collar, blur),
  )
}

fn inside(radius: F32, distance: F32, blur: F32) -> F32 {
  saturate(0.5 + (radius - distance) / blur)
}

fn over(below: Rgba, color: Rgb, cover: F32) -> Rgba { below.mix(color.opaque(), cover) }
