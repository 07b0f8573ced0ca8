// How each tile looks just now. A face follows its tile smoothly, and is kept on the GPU.
import math { pi, tau }
import shading { Rgb, exp, modulo }
import ./glaze { Glaze }
import ./tile_code { TileCode }

// `arrow` is the direction on show, which may be older than the code's. `angle` is clockwise from
// north. `presence` rises to 1.0 when a grain settles, and `glow` fades from 1.0 after that.
pub data Face {
  code: TileCode = TileCode { bits: 0 },
  arrow: u32 = 0,
  angle: F32 = 0,
  color: Rgb = shading.black,
  presence: F32 = 0,
  glow: F32 = 0,
}

const shades: List<Rgb> = Glaze.all.flat_map(
  glaze => [glaze.north, glaze.east, glaze.south, glaze.west].map(hex => shading.srgb(hex))
)

pub fn shade(glaze: u32, arrow: u32) -> Rgb { shades[min(glaze * 4 + arrow, 23)] }

// With `takes_arrow` false, the face goes on showing the arrow that it last took.
pub fn Face.follow(edit self, code: TileCode, takes_arrow: Bool, quickness: F32, seconds: F32) {
  @glow *= exp(-2.5 * seconds)
  if code.is_occupied() and not @code.is_occupied() { @glow = 1 }
  if takes_arrow { @arrow = code.arrow() }
  @code = code

  share = 1 - exp(-quickness * seconds)
  turn_left = modulo(F32(@arrow) * tau / 4 - @angle + pi, tau) - pi
  @angle = modulo(@angle + turn_left * share, tau)
  @presence += (F32(u32(code.is_occupied())) - @presence) * (1 - exp(-12 * seconds))
  if code.is_occupied() {
    @color = @color.mix(shade(code.territory(), @arrow), if @glow == 1 { 1 } else { share })
  }
}
