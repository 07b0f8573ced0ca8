// What a mouse or a finger does on the floor.
import extra/gestures
import ./viewer

var pointers = gestures.Pointers.new()

pub fn press(event: PointerEvent) { @pointers.press(event) }

pub fn move(event: PointerEvent) {
  if @pointers.move(event) is some(motion) { viewer.move(motion) }
}

pub fn lift(event: PointerEvent) { @pointers.lift(event) }
pub fn cancel(event: PointerEvent) { @pointers.cancel(event) }
