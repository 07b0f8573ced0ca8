// Keeps the picture's state on the GPU, and draws a frame from it.
import browser
import gpu
import graphics as g
import shading { Camera2d }
import ./engine { floor_grid }
import ./faces { Face }
import ./tile_code { TileCode }

// Arrows that turn many times a second would flicker, or blur to one color. So the picture takes
// them only this often, and eases from one pattern to the next.
const longest_hold = 0.7

// `held_for` is the time since the faces last took their arrows.
pub type Picture { codes: gpu.Buffer<u32>, faces: g.Grid<Face>, held_for: F64 = longest_hold }

pub fn Picture.new(codes: [u32]) -> Picture {
  Picture {
    codes: gpu.Buffer.of(codes),
    faces: g.Grid.filled(floor_grid.width, floor_grid.height, Face {}),
  }
}

pub fn Picture.receive(edit self, codes: [u32]) { @codes = gpu.Buffer.of(codes) }

// `churn` is how many times a second each arrow turns.
pub fn Picture.step(edit self, seconds: F64, churn: F64) {
  hold = ((churn - 1.0) * 0.2).clamp(0.0, longest_hold)
  @held_for += seconds
  takes_arrows = @held_for >= hold
  if takes_arrows { @held_for = 0.0 }

  (quickness, elapsed) = (F32(20.0 - 14.0 * hold), F32(seconds))
  @faces.update((x, y, edit face) => {
    code = TileCode { bits: @codes.items()[y * floor_grid.width + x] }
    face.follow(code, takes_arrows, quickness, elapsed)
  })
}

pub fn Picture.draw(self, canvas: HTMLCanvasElement, view: Camera2d) {
  g.Frame.new(canvas).render_to_screen(shading.black, (edit pass) => {
    pass.camera = view
    pass.fill(pixel => {
      at = pixel.position_2d()
      face = @faces.at(at.x.floor().to_int_clamped(), at.y.floor().to_int_clamped())
      face.color * face.presence
    })
  })
}
