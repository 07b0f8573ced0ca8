// The canvas: it runs the studio and draws it, once for each frame. Only the stage has the engine,
// so a part that needs it notes its own request, and has a `serve` that the stage lends it to.
import browser
import gpu
import graphics
import shading
import vectors { vec2 }
import extra/gestures
import extra/zoomable/buttons
import ./album
import ./camera
import ./double_clicks
import ./engine { Engine, Reading }
import ./faces { Style }
import ./hand
import ./inspector { Inspector }
import ./keeping
import ./markers { Marker }
import ./picture { Picture }
import ./shapes { Point }
import ./studio
import ./toolbox
import ./viewer

// A hidden tab gets no frames, so the time between two is limited.
const longest_frame_seconds = 0.1

var screen: HTMLCanvasElement? = none
var reading: Reading? = none
var gpu_state = GpuState.unknown

// A browser may take its GPU away, as after a long sleep, and then have none for a while. Each one
// that it gives has a number, since a hidden tab has no frame in which to see the gap between two.
type GpuState = unknown | missing | ready(number: Int)

task find_gpu {
  for number in 0..Int.max_value() {
    if await gpu.start() {
      @gpu_state = :ready(number)
      await gpu.lost()
      @gpu_state = :unknown
    } else {
      @gpu_state = :missing
    }

    await sleep(2s)
  }
}

// The mosaic isn't kept on the GPU, so it outlasts the loss of one, and can be kept meanwhile.
task play {
  run while @screen is some(canvas)

  var handle = engine.open(:empty_floor)
  loop {
    await until @gpu_state is :ready(_) or keeping.needs_engine
    if @gpu_state is :ready(_) {
      await show_until_lost(edit handle, canvas)
    } else {
      _ = studio.advance(edit handle, 0.0)
      keeping.serve(handle)
    }
  }
}

fn show_until_lost(edit handle: Engine, canvas: HTMLCanvasElement) {
  gpu_at_first = copy @gpu_state
  var picture = Picture()
  picture.receive(engine.tile_codes(handle))
  var last_frame = await Window.next_frame()
  loop {
    now = await Window.next_frame()
    if @gpu_state != gpu_at_first { return }
    seconds = ((now - last_frame) / 1000.0).clamp(0.0, longest_frame_seconds)
    last_frame = now

    if studio.advance(edit handle, seconds) { picture.receive(engine.tile_codes(handle)) }
    keeping.serve(handle)
    album.serve(handle)
    @reading = if hand.place() is some(place) { engine.inspect(handle, place) } else { none }
    style = Style {
      coloring: viewer.coloring,
      shows_paint: toolbox.tool is :paint | :erase,
      shows_aims: toolbox.tool == :aim,
    }

    picture.step(seconds, studio.churn(), style)

    // The camera keeps still under a brush.
    viewer.follow(studio.survey.extent, size_of(canvas), if hand.is_down() { 0.0 } else { seconds })
    graphics.resize_to_display(canvas)
    picture.draw(canvas, viewer.lens, markers_at(F32(viewer.lens.tile_size)))
  }
}

// Grains that cross the whole mosaic between two frames would only be noise, so they fade out.
fn markers_at(tile_size: F32) -> List<Marker> {
  speed = F32(studio.beats_per_second())
  progress = if speed < 60 and not studio.survey.has_stopped() {
    F32(studio.tempo.beats_due)
  } else {
    1
  }

  brightness = shading.smoothstep(8000, 600, speed)
  can_strike_out = toolbox.tool is :wall | :ring | :erase
  faint = if can_strike_out { markers.faint_springs(studio.survey, tile_size) } else { [] }
  faint
    + markers.springs(studio.survey, tile_size)
    + markers.travelers(studio.survey, tile_size, progress, brightness)
    + hand.outlines()
}

fn size_of(canvas: HTMLCanvasElement) -> Point {
  vec2(F64(max(canvas.client_width, 1)), F64(max(canvas.client_height, 1)))
}

pub view Stage() {
  <div class="stage">
    <canvas
      role="application"
      tabindex="0"
      class.fading={studio.is_fading}
      aria-label="A mosaic of tiles, each colored by its arrow. Arrow keys move over it, and Enter uses the tool."
      on.mount={@screen = element}
      on.pointerdown={if not double_clicks.is_stray(event) { hand.press(event) }}
      on.pointermove={hand.move(event)}
      on.pointerup={hand.lift(event)}
      on.pointercancel={hand.cancel(event)}
      on.pointerleave={hand.leave(event)}
      on.keydown={hand.hear(event)}
      on.contextmenu={event.prevent_default()}
      on.wheel.prevent={viewer.move(gestures.wheel(event, always_zooms: true))}
    ></canvas>
    if @reading is some(tile) and (tile.grain is not none or tile.aim != :north) {
      <Inspector reading={tile}/>
    }
    <buttons.Buttons
      can_zoom_in={viewer.lens.tile_size < camera.largest_tile}
      can_zoom_out={true}
      on.zoom={viewer.zoom(value)}
    />
    if @gpu_state == :missing {
      <p class="notice" role="alert">"This page needs a browser that has WebGPU."</p>
    }
  </div>
}
