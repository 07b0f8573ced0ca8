// What a mouse, a finger or the keyboard does on the floor.
import vectors { vec2 }
import extra/gestures { Motion }
import ./engine { Command }
import ./grid { Place, Side }
import ./markers { Marker }
import ./mosaic { Spring }
import ./shapes { Figure, distance }
import ./studio
import ./toolbox { Tool }
import ./viewer

var pointers = gestures.Pointers.new()

// Where the tool was last put to the floor. It's none when a press is only moving the floor.
var anchor: Place? = none

// The tool that this press has drawn with. Whatever more it draws is part of the same step.
var tool_in_use: Tool? = none

// The floor can move under a pixel of the canvas, whereas a tile goes with it. The keyboard works
// in the middle of the canvas.
type Target = nowhere | pixel(shapes.Point) | tile(Place) | middle

var target = Target.nowhere

pub fn place() -> Place? {
  match @target {
    :nowhere => none
    :pixel(pixel) => viewer.lens.place_under(pixel)
    :tile(chosen) => chosen
    :middle => viewer.lens.middle_place()
  }
}

// Circles that show what the tool would cover.
pub fn outlines() -> List<Marker> {
  half_width = F64(brush_width()) / 2.0
  here = place() else return []
  start = (if toolbox.tool.draws { @anchor } else { none }) else here
  if start == here { return [markers.outline(here, half_width + 0.2)] }
  if toolbox.tool != :ring {
    return [start, here].map(end => markers.outline(end, half_width + 0.2))
  }

  radius = distance(start, here)
  [
    markers.outline(start, radius + half_width),
    markers.outline(start, max(radius - half_width, 0.5)),
  ]
}

pub fn is_down() -> Bool { @pointers.count() > 0 }

// A second finger, or any button but the main one, moves the floor.
pub fn press(event: PointerEvent) {
  let_go()
  @pointers.press(event)
  @target = :pixel(vec2(event.x, event.y))
  @anchor = if event.button == 0 and @pointers.count() == 1 { place_at(event) } else { none }
}

pub fn move(event: PointerEvent) {
  @target = :pixel(vec2(event.x, event.y))
  motion = @pointers.move(event) else return
  if toolbox.tool.draws and @anchor is some(from) {
    // A ring is only an outline until the pointer lifts.
    if toolbox.tool == :ring { return }
    drag(from, place_at(event))
    @anchor = place_at(event)
  } else {
    viewer.move(motion)
  }
}

// The press may have begun elsewhere, while the keyboard had a ring half drawn.
pub fn lift(event: PointerEvent) {
  if not is_down() { return }
  is_tap = @pointers.lift(event)
  start = @anchor.take() else return
  if is_tap { tap(start) } else if toolbox.tool == :ring { drag(start, place_at(event)) }
}

// Forgets whatever the tool had begun.
pub fn let_go() { (@anchor, @tool_in_use) = (none, none) }

// Lets go, and ignores the rest of any press, which would otherwise drag the floor along.
pub fn take_away() {
  let_go()
  @pointers = gestures.Pointers.new()
}

pub fn cancel(event: PointerEvent) {
  @pointers.cancel(event)
  @target = :nowhere
  let_go()
}

// A finger can't hover, so the tile that it last looked at stays chosen.
pub fn leave(event: PointerEvent) {
  @target = if event.touch and toolbox.tool == :look and place() is some(last) {
    :tile(last)
  } else {
    :nowhere
  }
}

pub fn hear(key: KeyEvent) {
  if key.ctrl or key.alt or key.meta { return }
  tiles = if key.shift { 10 } else { 1 }
  match key.key {
    "ArrowUp" => walk(:north, tiles)
    "ArrowRight" => walk(:east, tiles)
    "ArrowDown" => walk(:south, tiles)
    "ArrowLeft" => walk(:west, tiles)
    "Enter" => if not key.repeat { press_enter() }
    "Escape" => let_go()
    else => return
  }

  key.prevent_default()
}

fn walk(side: Side, tiles: Int) {
  from = viewer.lens.middle_place()
  go_to(Place { x: from.x + side.dx * tiles, y: from.y + side.dy * tiles })
}

fn go_to(chosen: Place) {
  viewer.center_on(chosen)
  @target = :middle
}

// A tool that draws takes one press for each end. Nothing is done to a tile that isn't outlined.
fn press_enter() {
  (here, is_outlined) = (viewer.lens.middle_place(), @target is :middle)
  go_to(here)
  if not is_outlined { return }
  if not toolbox.tool.draws {
    let_go()
    tap(here)
  } else if @anchor.take() is some(start) {
    drag(start, here)
  } else {
    let_go()
    @anchor = here
  }
}

fn place_at(event: PointerEvent) -> Place { viewer.lens.place_under(vec2(event.x, event.y)) }

// The brush keeps its size on the screen, so it covers more tiles from farther away.
fn brush_width() -> Size {
  (toolbox.brush / viewer.lens.tile_size).round().to_int_clamped(1, 200)
}

fn tap(touched: Place) {
  match toolbox.tool {
    :spring => {
      spring = Spring {
        place: touched,
        glaze: toolbox.take_glaze(),
        measure: toolbox.measure.grains,
      }

      studio.ask(:place_spring(spring))
    }
    :wall | :paint | :aim | :erase => drag(touched, touched)
    :look | :ring => {}
  }
}

fn drag(from: Place, to: Place) {
  stroke = Figure.stroke(from, to, brush_width())
  match toolbox.tool {
    :wall => add_to_stroke(:build(stroke))
    :paint => add_to_stroke(:paint(stroke, toolbox.order))
    :aim => add_to_stroke(:aim(stroke, toolbox.side))
    :erase => add_to_stroke(:erase(stroke))
    :ring => if from != to {
      add_to_stroke(:build(:ring(from, distance(from, to), brush_width())))
    }
    :look | :spring => {}
  }
}

fn add_to_stroke(command: Command) {
  if @tool_in_use != toolbox.tool { studio.ask(:begin_stroke) }
  @tool_in_use = toolbox.tool
  studio.ask(command)
}
