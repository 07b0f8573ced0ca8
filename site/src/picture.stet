// Keeps the picture's state on the GPU, and draws a frame from it.
import browser
import gpu
import graphics as g
import shading
import ./camera { Camera }
import ./faces { Coloring, Face, Style }
import ./grid { Side, floor_grid }
import ./markers { Marker }
import ./tile_code { TileCode }
import ./tilework

// Arrows that turn many times a second would flicker, or blur to one color. So the picture takes
// them only this often, and eases from one pattern to the next.
const longest_hold = 0.7

// `held_for` is the time since the faces last took their arrows.
pub type Picture {
  codes: g.Grid<u32>,
  faces: g.Grid<Face>,
  colors: g.Texture,
  held_for: F64 = longest_hold,
  time: F64 = 0.0,
}

pub fn Picture.new() -> Picture {
  Picture {
    codes: g.Grid.filled(floor_grid.width, floor_grid.height, u32(0)),
    faces: g.Grid.filled(floor_grid.width, floor_grid.height, Face {}),
    colors: g.create_writable_texture(floor_grid.width, floor_grid.height, sampler: g.Sampler {
      repeats: false,
      most_mipmaps: 5,
    }),
  }
}

pub fn Picture.receive(edit self, codes: [u32]) { @codes.cells = gpu.Buffer.of(codes) }

// `churn` is how many times a second each arrow turns.
pub fn Picture.step(edit self, seconds: F64, churn: F64, style: Style) {
  hold = hold_at(churn)
  @time += seconds
  takes_arrows = is_hold_over(edit @held_for, seconds, hold)

  (quickness, elapsed) = (F32(20.0 - 14.0 * hold), F32(seconds))
  @faces.update((x, y, edit face) => {
    code = TileCode { bits: @codes.at(x, y) }
    face.follow(code, takes_arrows, quickness, elapsed)
    face.glaze(style)
    face.borders = 0
    if style.coloring != :glazes and code.is_occupied() and not code.is_wall() { return }

    for side in Side.all {
      neighbor = TileCode { bits: @codes.at(x +% side.dx, y +% side.dy) }
      face.borders |= u32(faces.has_border(code, neighbor)) << Int(side)
    }
  })

  @colors.fill((x, y) => @faces.at(x, y).flat_color().opaque())
}

fn hold_at(churn: F64) -> F64 { ((churn - 1.0) * 0.2).clamp(0.0, longest_hold) }

// Lets time pass, and begins another hold if this one is over.
fn is_hold_over(edit held_for: F64, seconds: F64, hold: F64) -> Bool {
  held_for += seconds
  is_over = held_for >= hold
  if is_over { held_for = 0.0 }
  is_over
}

pub fn Picture.draw(self, canvas: HTMLCanvasElement, camera: Camera, marks: [Marker]) {
  frame = g.Frame.new(canvas)
  (pixel_width, time) = (camera.view().size.y / F32(frame.height), F32(@time))
  frame.render_to_screen(shading.black, (edit pass) => {
    @draw_tiles(edit pass, camera, pixel_width)
    pass.draw_quads(
      gpu.Buffer.of(marks),
      :premultiplied,
      mark => mark.quad(),
      (pixel, mark) => mark.color_at(pixel.position_2d(), pixel_width, time),
    )
  })
}

// The tiles alone, on a texture that's the size of the camera's screen. It's drawn afresh, since
// the screen's picture lags behind the codes, and may have the brush's guides on it.
pub fn portrait(codes: [u32], coloring: Coloring, camera: Camera) -> g.Texture {
  var still = Picture()
  still.receive(codes)

  // Every tile is new to it. One long step brings them in, and another lets their shine fade.
  for _ in 0..2 { still.step(60.0, 0.0, Style { coloring }) }

  (width, height) =
    (camera.screen.x.to_int_clamped(1, 8192), camera.screen.y.to_int_clamped(1, 8192))
  g.create_texture_by_drawing(
    width,
    height,
    shading.transparent,
    (edit pass) => still.draw_tiles(edit pass, camera, F32(1.0 / camera.tile_size)),
    sampler: g.Sampler { mipmaps: false },
  )
}

fn Picture.draw_tiles(self, edit pass: g.RenderPass, camera: Camera, pixel_width: F32) {
  tile_size = F32(camera.tile_size)
  pass.camera = camera.view()
  pass.fill(
    pixel => tilework.color_at(pixel.position_2d(), pixel_width, tile_size, @faces, @colors)
  )
}
