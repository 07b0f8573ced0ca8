// What the page knows of the mosaic, and the time that passes over it. A var can't hold the engine,
// so the stage lends it for each frame.
import ./engine { Engine, Survey, Work }
import ./pace { Pace }

// A slow device falls behind the pace, so that it can still draw and answer the pointer.
const longest_spell = 9ms
const steps_between_clock_checks = 40_000

pub var survey = Survey {}
pub var tempo = Pace.climbing_from(0.0)

// Whether the mosaic has changed since it was last surveyed.
var is_stale = true

// Runs the mosaic for a frame, and returns whether it has changed since the last one.
pub fn advance(edit handle: Engine, seconds: F64) -> Bool {
  if not @survey.is_at_rest { run_for(edit handle, seconds) }
  if not @is_stale { return false }

  @is_stale = false
  @survey = engine.survey(handle)
  true
}

fn run_for(edit handle: Engine, seconds: F64) {
  var (beats, grains) = @tempo.allow(seconds)
  deadline = Clock.monotonic() + longest_spell
  while beats > 0 and grains > 0 and Clock.monotonic() < deadline {
    done = engine.run(edit handle, Work { beats, grains, steps: steps_between_clock_checks })
    beats -= done.beats
    grains -= done.grains
    @is_stale = true
  }
}

pub fn beats_per_second() -> F64 {
  if @survey.is_at_rest { 0.0 } else { @tempo.beats_per_second() }
}

// About how many times a second each arrow turns.
pub fn churn() -> F64 {
  beats_per_second() * F64(@survey.travelers.size) / F64(@survey.settled + 20)
}
