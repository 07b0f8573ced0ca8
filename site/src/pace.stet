// How fast the grains go, from a step that the eye can follow to a million beats a second.

pub const fastest = 100.0

// Left alone, the pace rises by this many levels in a second.
const climb = 3.2

// `beats_due` is the part of a beat that has gone by since the last one.
pub type Pace {
  pub readonly level: F64,
  pub readonly is_climbing: Bool,
  pub readonly beats_due: F64 = 0.0,
}

pub fn Pace.climbing_from(level: F64) -> Pace { Pace { level, is_climbing: true } }
pub fn Pace.held_at(level: F64) -> Pace { Pace { level, is_climbing: false } }

pub fn Pace.beats_per_second(self) -> F64 { 3.0 * (400_000.0).pow(@level / fastest) }

// A small mosaic takes few beats to a grain, and would be finished in a blink without this limit.
fn Pace.grains_per_second(self) -> F64 { 15.0 * (160.0).pow(@level / fastest) }

// Lets time pass, and returns the beats and the grains that are allowed for it.
pub fn Pace.allow(edit self, seconds: F64) -> (Size, Size) {
  if @is_climbing { @level = min(@level + climb * seconds, fastest) }
  @beats_due += @beats_per_second() * seconds
  beats = @beats_due.floor()
  @beats_due -= beats
  grains = (@grains_per_second() * seconds).ceil()
  (beats.to_int_clamped(0, 1_000_000), grains.to_int_clamped(1, 1_000_000))
}

test "the slowest pace has three beats a second, at any frame rate" {
  frames = each(30, 60, 144)
  var pace = Pace.held_at(0.0), beats = 0
  for _ in 0..frames * 10 + 1 { beats += pace.allow(1.0 / F64(frames)).0 }
  expect beats == 30
}

test "a climbing pace stops at the fastest" {
  var pace = Pace.climbing_from(0.0)
  for _ in 0..600 { _ = pace.allow(0.1) }
  expect pace.level == fastest
}
