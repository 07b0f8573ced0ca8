// What a mouse or a finger does on the floor.
import vectors { vec2 }
import extra/gestures { Motion }
import ./grid { Place }
import ./markers { Marker }
import ./mosaic { Spring }
import ./shapes { Figure, point_of }
import ./studio
import ./toolbox
import ./viewer

var pointers = gestures.Pointers.new()

// Where the tool was last put to the floor. It's none when a press is only moving the floor.
var anchor: Place? = none

// The ring that's being drawn out, which is built when the pointer lifts.
var draft: Figure? = none

// The floor can move under a pixel of the canvas, whereas a tile goes with it.
type Aim = nowhere | pixel(shapes.Point) | tile(Place)

var aim = Aim.nowhere

pub fn place() -> Place? {
  match @aim {
    :nowhere => none
    :pixel(pixel) => viewer.lens.place_under(pixel)
    :tile(chosen) => chosen
  }
}

// Circles that show what the tool would cover.
pub fn outlines() -> List<Marker> {
  half_width = F64(brush_width()) / 2.0
  if @draft is some(:ring(center, radius, _)) {
    return [
      markers.outline(center, radius + half_width),
      markers.outline(center, max(radius - half_width, 0.5)),
    ]
  }

  center = place() else return []
  [markers.outline(center, half_width + 0.2)]
}

pub fn is_down() -> Bool { @pointers.count() > 0 }

// A second finger, or any button but the main one, moves the floor.
pub fn press(event: PointerEvent) {
  @pointers.press(event)
  @aim = :pixel(vec2(event.x, event.y))
  @anchor = if event.button == 0 and @pointers.count() == 1 { place_at(event) } else { none }
  @draft = none
}

pub fn move(event: PointerEvent) {
  @aim = :pixel(vec2(event.x, event.y))
  motion = @pointers.move(event) else return
  if toolbox.tool.draws and @anchor is some(from) {
    drag(from, place_at(event))
  } else {
    viewer.move(motion)
  }
}

pub fn lift(event: PointerEvent) {
  is_tap = @pointers.lift(event)
  if is_tap and @anchor is some(touched) { tap(touched) }
  if @draft is some(ring) { studio.ask(:build(ring)) }
  let_go()
}

// Forgets whatever the tool had begun.
pub fn let_go() { (@anchor, @draft) = (none, none) }

pub fn cancel(event: PointerEvent) {
  @pointers.cancel(event)
  @aim = :nowhere
  let_go()
}

// A finger can't hover, so the tile that it last looked at stays chosen.
pub fn leave(event: PointerEvent) {
  @aim = if event.touch and toolbox.tool == :look and place() is some(last) {
    :tile(last)
  } else {
    :nowhere
  }
}

fn place_at(event: PointerEvent) -> Place { viewer.lens.place_under(vec2(event.x, event.y)) }

// The brush keeps its size on the screen, so it covers more tiles from farther away.
fn brush_width() -> Size {
  (toolbox.brush / viewer.lens.tile_size).round().to_int_clamped(1, 200)
}

fn tap(touched: Place) {
  match toolbox.tool {
    :spring => {
      spring = Spring {
        place: touched,
        glaze: toolbox.take_glaze(),
        measure: toolbox.measure.grains,
      }

      studio.ask(:place_spring(spring))
    }
    :wall | :paint | :erase => drag(touched, touched)
    :look | :ring => {}
  }
}

fn drag(from: Place, to: Place) {
  stroke = Figure.stroke(from, to, brush_width())
  match toolbox.tool {
    :wall => studio.ask(:build(stroke))
    :paint => studio.ask(:paint(stroke, toolbox.order))
    :erase => studio.ask(:erase(stroke))
    :ring => @draft = :ring(from, (point_of(to) - point_of(from)).length(), brush_width())
    :look | :spring => {}
  }

  if toolbox.tool != :ring { @anchor = to }
}
