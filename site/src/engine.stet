// The page's way in to a Mosaic. A large one takes a billion steps, so this module runs as Wasm.
// The mosaic stays there behind a handle, and the page gets only what it shows.
import extra/undo { History }
import ./exhibit { Exhibit }
import ./faces { Coloring }
import ./floor { Floor, Grain }
import ./floor_file { Kept, Refusal }
import ./glaze { Glaze }
import ./grid { Area, Place, Side, floor_grid }
import ./mosaic { Flow, Mosaic, Spring }
import ./preview { Preview }
import ./scenes { Scene }
import ./shapes { Figure }
import ./tile_code { TileCode }
import ./turnstile { Order }

const steps_kept = 10

// A stay on one floor. Until that's worked on, `last_step` is none, or the leaving of another.
data Visit { exhibit: Exhibit, last_step: Command? = none }

// `history` has the mosaic and the visit as they were just before each step.
pub unique type Engine { mosaic: Mosaic, visit: Visit, history: History<(Mosaic, Visit)> }
  claim @history.max_steps == steps_kept

spec fn Engine.before_last_step(self) -> (Mosaic, Visit) {
  var history = copy @history, state = (copy @mosaic, copy @visit)
  history.undo(edit state)
  state
}

export fn open(scene: Scene) -> Engine {
  Engine {
    mosaic: scene.lay_out(),
    visit: Visit { exhibit: :built_in(scene) },
    history: History<(Mosaic, Visit)>.new(max_steps: steps_kept),
  }
}

// A drag comes as many figures. They're all one step, which starts at `begin_stroke`. A file has
// to have passed `preview_of` before it's opened.
pub type Command =
  | open(Scene)
  | open_next
  | open_file(List<u8>)
  | give_name(Text)
  | sweep
  | top_up(grains: Size)
  | place_spring(Spring)
  | begin_stroke
  | build(Figure)
  | paint(Figure, Order)
  | aim(Figure, Side)
  | erase(Figure)
  | undo

// What a command is to Undo. The page goes by this too, for its button and for held keys.
pub type Kind = work | leaving | undoing | no_step

pub fn Command.kind(self) -> Kind {
  match self {
    :sweep | :top_up(_) | :place_spring(_) | :begin_stroke => :work
    :open(_) | :open_next | :open_file(_) => :leaving
    :undo => :undoing
    :give_name(_) | :build(_) | :paint(_, _) | :aim(_, _) | :erase(_) => :no_step
  }
}

// Returns the step that it took back, if any.
export fn obey(edit engine: Engine, command: Command) -> ignorable Command? {
  // Undo leads back to just what there was before a step, and nothing else changes where it leads.
  // But the name changes only if that step left another floor.
  claim if command is :undo {
    (mosaic, visit) = (old engine).before_last_step()
    exhibit = if old engine.visit.last_step is some(:open(_) | :open_next | :open_file(_)) {
      visit.exhibit
    } else {
      old engine.visit.exhibit
    }

    identical((engine.mosaic, engine.visit), (mosaic, Visit { ..visit, exhibit }))
  } else if (old engine).is_step(command) {
    engine.history.can_undo()
      and identical(engine.before_last_step(), (old engine.mosaic, old engine.visit))
      and identical(engine.visit.last_step, some(command))
  } else {
    identical(engine.history, old engine.history)
      and identical(engine.visit.last_step, old engine.visit.last_step)
  }

  // Opening a file gives just the mosaic that's in it, and giving a name leaves the mosaic alone.
  claim if command is :open_file(file) and floor_file.read(file) returns kept {
    engine.mosaic == kept.mosaic
  }

  claim if command is :give_name(_) { identical(engine.mosaic, old engine.mosaic) }

  if engine.is_step(command) {
    engine.history.record((engine.mosaic, engine.visit))
    engine.visit.last_step = command
  }

  match command {
    :open(scene) => engine.go_to(scene)
    :open_next => engine.go_to(engine.visit.exhibit.next_on_tour())
    :open_file(file) => engine.open_file(file)
    :give_name(name) => engine.visit.exhibit = engine.visit.exhibit.named(name)
    :sweep => engine.mosaic.sweep()
    :top_up(grains) => engine.mosaic.top_up(grains)
    :place_spring(spring) => engine.mosaic.place_spring(spring)
    :begin_stroke => {}
    :build(figure) => engine.mosaic.build_walls(figure.places())
    :paint(figure, order) => engine.mosaic.paint(figure.places(), order)
    :aim(figure, side) => engine.mosaic.aim(figure.places(), side)
    :erase(figure) => engine.mosaic.erase(figure.places())
    :undo => return engine.undo()
  }

  none
}

// Work is a step unless there's nothing for it to act on. Leaving is one only after work.
fn Engine.is_step(self, command: Command) -> Bool {
  match command.kind() {
    :work => not @has_no_use_for(command)
    :leaving => @visit.last_step?.kind() == :work
    :undoing | :no_step => false
  }
}

fn Engine.has_no_use_for(self, command: Command) -> Bool {
  match command {
    :top_up(_) => @mosaic.springs.is_empty()
    :place_spring(spring) => inspect(self, spring.place) is none
    else => false
  }
}

fn Engine.go_to(edit self, scene: Scene) {
  @mosaic = scene.lay_out()
  @visit.exhibit = :built_in(scene)
}

fn Engine.open_file(edit self, file: [u8]) {
  kept = floor_file.read(file) catch _ { panic("the page opens only files that it has previewed") }
  @visit.exhibit = preview.exhibit_of(kept)
  @mosaic = kept.mosaic
}

fn Engine.undo(edit self) -> Command? {
  step = copy @visit.last_step
  var state = (copy @mosaic, copy @visit)
  if not @history.undo(edit state) { return none }
  if step?.kind() != :leaving { state.1.exhibit = @visit.exhibit }
  (@mosaic, @visit) = state
  step
}

export fn exhibit_of(engine: Engine) -> Exhibit { engine.visit.exhibit }

export fn file_of(engine: Engine, name: Str, coloring: Coloring) -> List<u8> fails Refusal {
  claim if succeeds {
    floor_file.read(result, grid: engine.mosaic.floor.grid()) returns kept
      and kept.mosaic == engine.mosaic
      and kept.name == name
      and kept.coloring == coloring
  }

  floor_file.write(Kept { name, coloring, mosaic: engine.mosaic })
}

export fn preview_of(file: [u8]) -> Preview fails Refusal { Preview.of(floor_file.read(file)) }

export fn renamed(file: [u8], name: Str) -> List<u8> fails Refusal {
  floor_file.renamed(file, name)
}

// An amount of running. A step is one traveler's turn in a beat.
pub data Work { beats: Size = 0, grains: Size = 0, steps: Size = 0 }

// Runs until it reaches any of the limits, and returns how much it did.
export fn run(edit engine: Engine, limit: Work) -> Work {
  claim identical(engine.history, old engine.history) and identical(engine.visit, old engine.visit)

  poured_before = engine.mosaic.floor.poured
  var done = Work {}
  while done.beats < limit.beats and done.grains < limit.grains and done.steps < limit.steps {
    beats_before = engine.mosaic.beats
    engine.mosaic.beat()

    // Once the mosaic has stopped, the rest of the beats would change nothing.
    done.beats = if engine.mosaic.beats == beats_before { limit.beats } else { done.beats + 1 }
    done.grains = engine.mosaic.floor.poured - poured_before
    done.steps += engine.mosaic.floor.travelers.size
  }

  done
}

// `extent` holds every settled grain, and every spring that has opened.
pub data Survey {
  poured: Size = 0,
  settled: Size = 0,
  travelers: List<Grain> = [],
  walled_in: Size = 0,
  springs: List<(Spring, Flow)> = [],
  springs_to_come: List<Spring> = [],
  extent: Area? = none,
  is_at_rest: Bool = true,
  is_stuck: Bool = false,
  can_undo: Bool = false,
}

pub fn Survey.has_stopped(self) -> Bool { @is_at_rest or @is_stuck }

export fn survey(engine: Engine) -> Survey {
  spec floor = engine.mosaic.floor

  // The ledger adds up, and its figures are those of the floor.
  claim result.poured == result.settled + result.travelers.size
  claim result.settled == floor.seats.grains.count(grain => grain is not none)
  claim result.travelers == floor.travelers and result.is_at_rest == engine.mosaic.is_at_rest()
  claim result.is_stuck == engine.mosaic.is_stuck()
  claim result.springs.size == engine.mosaic.springs.size
  claim every k, spring in engine.mosaic.springs {
    result.springs[k] == (spring, engine.mosaic.flow_of(spring))
  }

  // It owns up to each grain that has nowhere to stop, so none is left unexplained at rest.
  claim result.walled_in == floor.travelers.count(grain => floor.is_walled_in(grain))
  claim if result.is_at_rest { result.walled_in == result.travelers.size }

  mosaic = engine.mosaic
  Survey {
    poured: mosaic.floor.poured,
    settled: mosaic.floor.seats.settled,
    travelers: mosaic.floor.travelers,
    walled_in: mosaic.floor.walled_in(),
    springs: mosaic.springs.map(spring => (spring, mosaic.flow_of(spring))),
    springs_to_come: mosaic.springs_to_come(),
    extent: extent_of(mosaic),
    is_at_rest: mosaic.is_at_rest(),
    is_stuck: mosaic.is_stuck(),
    can_undo: engine.history.can_undo(),
  }
}

fn extent_of(mosaic: Mosaic) -> Area? {
  var extent = mosaic.floor.extent()
  for spring in mosaic.springs {
    if mosaic.flow_of(spring) != :waiting { extent = Area.at(spring.place).joined(extent) }
  }

  extent
}

// `sent` is in the order of the sides.
pub data Reading {
  order: Order,
  arrow: Side,
  sent: List<Int>,
  grain: Glaze?,
  aim: Side = :north,
  is_aim_waiting: Bool = false,
}

// It's none on a wall, or off the floor.
export fn inspect(engine: Engine, place: Place) -> Reading? {
  // Every open tile can be read, and what's read is its own.
  spec seats = engine.mosaic.floor.seats
  spec turnstiles = engine.mosaic.floor.turnstiles
  claim if floor_grid.tile_at(place) is some(t) and not seats.enclosures.walls[t] {
    result is some(reading)
      and (reading.order, reading.arrow) == (turnstiles[t].order, turnstiles[t].arrow())
      and (reading.aim, reading.is_aim_waiting) == (turnstiles[t].aim, turnstiles[t].is_aim_waiting)
      and reading.grain == seats.grains[t]
      and every side: Side { reading.sent[Int(side)] == turnstiles[t].sent(side) }
  } else {
    result is none
  }

  // Whoever reads an ordinary tile's counts finds them within one of each other.
  claim if result is some(reading) and reading.order.is_ordinary {
    every a in reading.sent {
      every b in reading.sent { a - b <= 1 }
    }
  }

  floor = engine.mosaic.floor
  tile = try floor_grid.tile_at(place)
  if floor.seats.enclosures.walls[tile] { return none }
  turnstile = floor.turnstiles[tile]
  sent = Side.all.map(side => turnstile.sent(side))
  Reading {
    order: turnstile.order,
    arrow: turnstile.arrow(),
    sent,
    grain: floor.seats.grains[tile],
    aim: turnstile.aim,
    is_aim_waiting: turnstile.is_aim_waiting,
  }
}

// The bits of each tile's TileCode. Plain words cross to the page much faster than records do.
export fn tile_codes(engine: Engine) -> List<u32> {
  claim result.size == engine.mosaic.floor.turnstiles.size
  claim every tile, bits in result { shows(TileCode { bits }, engine.mosaic.floor, tile) }

  floor = engine.mosaic.floor
  List.filled_by(floor.turnstiles.size, tile => TileCode.at(floor, tile).bits)
}

spec fn shows(code: TileCode, floor: Floor, tile: Size) -> Bool {
  code.arrow() == Int(floor.turnstiles[tile].arrow())
    and code.order() == Int(floor.turnstiles[tile].painted)
    and code.aim() == Int(floor.turnstiles[tile].aim)
    and code.is_wall() == floor.seats.enclosures.walls[tile]
    and if floor.seats.grains[tile] is some(glaze) {
      code.is_occupied()
        and code.grain() == Int(glaze)
        and code.territory() == Int(floor.territories[tile])
    } else {
      not code.is_occupied()
    }
}
