// What the page knows of the mosaic, and what it has asked of it. A var can't hold the engine, so
// commands wait here until the stage lends it for a frame.
import ./engine { Command, Engine, Survey, Work }
import ./exhibit { Exhibit }
import ./hand
import ./keeping
import ./pace { Pace }
import ./preview { Preview }
import ./scenes { Scene }
import ./toolbox
import ./viewer

// A slow device falls behind the pace, so that it can still draw and answer the pointer.
const longest_spell = 9ms
const steps_between_clock_checks = 40_000

// The first scene starts slowly, to show how the turnstiles work. The others needn't.
const brisk = 50.0

const time_to_admire = 12s
const time_to_fade = 900ms

pub var exhibit = Exhibit.built_in(:four_springs)
pub var survey = Survey { is_at_rest: false }
pub var tempo = Pace.climbing_from(0.0)
pub var is_paused = false
pub var is_touring = true

// The last thing that was asked for was the next floor.
var is_passing_through = false

var is_admired = false
var commands: List<Command> = [:open(:four_springs)]

// ## Asking

// Work that's waiting for its frame can be undone too, though the engine may yet find that it's no
// step. Leaving needn't count here, since the work that makes it a step already does.
pub live can_undo = @survey.can_undo or @commands.any(command => command.kind() == :work)

// Whatever the collector asks for, she'll want to see what comes of it, so it ends the tour.
pub fn ask(command: Command) {
  if command is :undo {
    if not @can_undo { return }
    hand.take_away()
  }

  @is_passing_through = command is :open_next
  set_touring(false)
  send(command)
}

// Whether a key that's held down may ask for this again. It mustn't fill all ten of Undo's steps,
// or take them all back. Leaving a floor that has only been passed through is no step.
pub fn may_repeat(command: Command) -> Bool {
  match command.kind() {
    :work | :undoing => false
    :leaving => @is_passing_through
    :no_step => true
  }
}

pub fn open_file(bytes: [u8], preview: Preview) {
  ask(:open_file(bytes))
  begin(preview.exhibit)
  viewer.set_coloring(preview.coloring)
}

// A name is no change to the floor, so the tour may go on.
pub fn give_name(name: Str) { send(:give_name(name)) }

// Queues a command, and shows at once what the page can foresee of it. The engine has the last word
// on which floor is next, since an Undo may be waiting to bring another back.
fn send(command: Command) {
  @commands.push(command)
  match command {
    :open(scene) => begin(:built_in(scene))
    :open_next => begin(:built_in(@exhibit.next_on_tour()))
    :give_name(name) => @exhibit = @exhibit.named(name)
    :sweep => restart_pace(brisk)
    else => {}
  }
}

pub fn set_pace(level: F64) { @tempo = Pace.held_at(level) }
pub fn set_paused(wanted: Bool) { @is_paused = wanted }
pub fn set_touring(wanted: Bool) { @is_touring = wanted }

fn begin(chosen: Exhibit) {
  @survey = Survey { is_at_rest: false, can_undo: @survey.can_undo }
  restart_pace(if chosen == :built_in(:four_springs) { 0.0 } else { brisk })
  show(chosen)
}

fn show(chosen: Exhibit) {
  @exhibit = chosen
  hand.let_go()
  viewer.cut_to(chosen.opening_area())
}

// A pace that someone has set by hand is left alone.
fn restart_pace(level: F64) {
  if @tempo.is_climbing { @tempo = Pace.climbing_from(level) }
}

// The tour waits for anyone who's taking a closer look, or has a hand on the floor.
live is_moving_on = @is_touring
  and @survey.has_stopped()
  and not @is_paused
  and viewer.is_following
  and not hand.is_down()

// The tour can be stopped at any wait, and a floor that's staying must never be hidden.
pub live is_fading = @is_moving_on and @is_admired

task tour {
  run while @is_moving_on

  @is_admired = false
  await sleep(time_to_admire)
  @is_admired = true
  await sleep(time_to_fade)

  // To `ask` would end the tour.
  send(:open_next)
}

// ## Running

// Obeys the commands and runs the mosaic for a frame. Returns whether it has changed.
pub fn advance(edit handle: Engine, seconds: F64) -> Bool {
  has_commands = not @commands.is_empty()
  var has_come_back = false
  for command in replace(edit @commands, []) {
    undone = engine.obey(edit handle, command) else continue
    if undone.kind() == :leaving { has_come_back = true }
    if undone is :place_spring(spring) { toolbox.give_back(spring.glaze) }
  }

  if has_commands { @exhibit = engine.exhibit_of(handle) }
  if has_come_back { show(copy @exhibit) }
  has_run = is_running() and run_for(edit handle, seconds)
  if has_commands or has_run { @survey = engine.survey(handle) }
  has_commands or has_run
}

// Returns false if no beat was due.
fn run_for(edit handle: Engine, seconds: F64) -> Bool {
  var (beats, grains) = @tempo.allow(seconds)
  if beats == 0 { return false }

  deadline = Clock.monotonic() + longest_spell
  while beats > 0 and grains > 0 and Clock.monotonic() < deadline {
    done = engine.run(edit handle, Work { beats, grains, steps: steps_between_clock_checks })
    beats -= done.beats
    grains -= done.grains
  }

  true
}

// A floor that's being kept stands still, whether or not it's paused.
fn is_running() -> Bool {
  not @is_paused and not keeping.is_open and not @survey.has_stopped()
}

pub fn beats_per_second() -> F64 {
  if is_running() { @tempo.beats_per_second() } else { 0.0 }
}

// About how many times a second each arrow turns.
pub fn churn() -> F64 {
  beats_per_second() * F64(@survey.travelers.size) / F64(@survey.settled + 20)
}
