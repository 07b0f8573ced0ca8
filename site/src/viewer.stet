// Where the page is looking, and in what colors. The camera backs away by itself as the mosaic
// grows, until someone moves it by hand.
import vectors { vec2 }
import extra/gestures { Motion }
import ./camera { Camera }
import ./faces { Coloring }
import ./grid { Area, Place }
import ./scenes { Scene }
import ./shapes { Point, point_of }

// This only grows, so that the camera doesn't swoop in on a spring that has just been placed.
var framed = Scene.four_springs.opening_area()
var should_cut = true
pub var is_following = true

pub var coloring = Coloring.glazes
pub var lens = Camera.framing(Scene.four_springs.opening_area(), vec2(1.0, 1.0))

pub fn set_coloring(chosen: Coloring) { @coloring = chosen }

// Goes straight to an area on the next frame.
pub fn cut_to(area: Area) {
  @framed = area
  @should_cut = true
  @is_following = true
}

pub fn move(motion: Motion) {
  @lens.follow(motion)
  @is_following = false
}

pub fn center_on(place: Place) {
  shift = (@lens.center - point_of(place) - vec2(0.5, 0.5)) * @lens.tile_size
  move(Motion { x: @lens.screen.x / 2.0, y: @lens.screen.y / 2.0, dx: shift.x, dy: shift.y })
}

// Zooms about the middle of the screen. A factor of 0 goes back to following the mosaic.
pub fn zoom(factor: F64) {
  if factor == 0.0 {
    @is_following = true
  } else {
    move(Motion { x: @lens.screen.x / 2.0, y: @lens.screen.y / 2.0, scale: factor })
  }
}

// Call this on each frame, with the extent of the mosaic and the size of the canvas.
pub fn follow(extent: Area?, screen: Point, seconds: F64) {
  @framed = @framed.joined(extent)
  @lens.screen = screen
  if @should_cut { @lens = Camera.framing(@framed, screen) }
  @should_cut = false
  if @is_following { @lens.glide_toward(@framed, seconds) }
}
