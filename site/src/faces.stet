// How each tile looks just now. A face follows its tile smoothly, and is kept on the GPU.
import math { pi, tau }
import shading { Rgb, exp, modulo }
import ./palette
import ./tile_code { TileCode }

pub table Coloring | title: Str | hint: Str {
  glazes           | "Glazes"   | "Each territory in its own glaze, shaded by the arrows"
  arrows           | "Arrows"   | "One color for each way that an arrow can point"
  lace             | "Lace"     | "Pale where an arrow points south or west"
  grains           | "Grains"   | "Where each spring's grains really came to rest"
}

// With `shows_paint`, a turning order's paint shows through the mosaic that covers it. With
// `shows_aims`, each aimed tile wears its aim's color, and the rest of the mosaic is dimmed.
pub data Style { coloring: Coloring = :glazes, shows_paint: Bool = false, shows_aims: Bool = false }

// `arrow` is the direction on show, which may be older than the code's. `angle`, which is
// clockwise from north, and `tone` ease toward it. `presence` rises to 1.0 when a grain settles,
// and `glow` fades from 1.0 after that. `borders` has a bit for each side where there's a line to
// draw, from north round to west. `aim` is the one on show, which is north if none is.
pub data Face {
  code: TileCode = TileCode { bits: 0 },
  borders: u32 = 0,
  arrow: u32 = 0,
  aim: u32 = 0,
  angle: F32 = 0,
  tone: F32 = 0,
  presence: F32 = 0,
  glow: F32 = 0,
  ramp: u32 = 0,
  glazed_color: Rgb = shading.black,
}

// With `takes_arrow` false, the face goes on showing the arrow that it last took.
pub fn Face.follow(edit self, code: TileCode, takes_arrow: Bool, quickness: F32, seconds: F32) {
  @glow = if code.is_occupied() and not @code.is_occupied() { 1 } else { @glow * exp(-4 * seconds) }
  if takes_arrow { @arrow = code.arrow() }
  @code = code

  share = 1 - exp(-quickness * seconds)
  turn_left = modulo(F32(@arrow) * tau / 4 - @angle + pi, tau) - pi
  @angle = modulo(@angle + turn_left * share, tau)
  @tone += (F32(@arrow) - @tone) * share
  @presence = if code.is_occupied() { 1 - (1 - @presence) * exp(-14 * seconds) } else { 0 }
}

// Whether a tile has a line along the side that it shares with `other`. That's the edge of a wall,
// the seam where a territory meets another or a wall, or the outline of some paint.
pub fn has_border(code: TileCode, other: TileCode) -> Bool {
  if code.is_wall() { return not other.is_wall() }
  if code.is_occupied() {
    return other.is_wall() or (other.is_occupied() and other.territory() != code.territory())
  }

  code.order() != 0 and code.order() != other.order()
}

// The tile's color from far away.
pub fn Face.flat_color(self) -> Rgb {
  if @code.is_wall() { return palette.brass }
  @bare_color().mix(@glazed_color, @presence)
}

// Paint only tints the slate, so that a mosaic stands out from it.
pub fn Face.bare_color(self) -> Rgb {
  if @aim != 0 { return palette.aim(@aim) * 0.2 }
  palette.paint(0) * 0.01 + palette.paint(@code.order()) * 0.016
}

// A tile that has just been settled shines for a moment.
pub fn Face.glaze(edit self, style: Style) {
  @ramp = match style.coloring {
    :glazes => @code.territory()
    :arrows => palette.pigment_ramp
    :lace => palette.lace_ramp
    :grains => @code.grain()
  }

  color = palette.shade_at(@ramp, shading.mix(@tone, 2.6, @glow * @glow))
  is_washed = style.shows_paint and @code.order() != 0
  @glazed_color = if is_washed { color.mix(palette.paint(@code.order()), 0.55) } else { color }

  @aim = if style.shows_aims { @code.aim() } else { 0 }
  if style.shows_aims {
    @glazed_color = if @aim == 0 { color * 0.25 } else { color.mix(palette.aim(@aim), 0.8) }
  }
}
