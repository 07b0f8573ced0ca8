import random
import ./plain { PlainMosaic, expect_alike }
import ./turnstile { Parts, Turnstile }

const small = Grid { width: 13, height: 9 }
const left = Place { x: 2, y: 4 }
const right = Place { x: 10, y: 4 }

fn run_to_end(edit mosaic: Mosaic) {
  while not mosaic.has_stopped() { mosaic.beat() }
}

fn wall_down_column(x: Int) -> List<Place> { List.filled_by(9, y => Place { x, y }) }

fn tally(mosaic: Mosaic) -> List<(Size, Flow)> {
  mosaic.springs.map(spring => (spring.poured, mosaic.flow_of(spring)))
}

test "a spring stops when its enclosure is full, while its neighbor pours its whole measure" {
  var mosaic = Mosaic(small)
  mosaic.build_walls(wall_down_column(4))
  mosaic.place_spring(Spring { place: left, glaze: :jade, measure: 30 })
  mosaic.place_spring(Spring { place: right, glaze: :madder, measure: 30 })
  run_to_end(edit mosaic)
  expect tally(mosaic) == [(21, :full), (30, :dry)]
  expect mosaic.floor.seats.settled == 51

  mosaic.erase([Place { x: 4, y: 1 }])
  run_to_end(edit mosaic)
  expect tally(mosaic) == [(30, :dry), (30, :dry)]
}

test "springs that pour at once share an enclosure evenly, and leave no grain over" {
  var mosaic = Mosaic(Grid { width: 14, height: 9 })
  for place in [left, right, Place { x: 6, y: 1 }] {
    mosaic.place_spring(Spring { place, glaze: :jade, measure: 1000 })
  }

  run_to_end(edit mosaic)
  expect tally(mosaic) == [(28, :full), (28, :full), (28, :full)]
  expect mosaic.floor.travelers.is_empty()
}

test "a spring can wait its turn, and topping up opens it" {
  var mosaic = Mosaic(small)
  mosaic.place_spring(Spring { place: left, glaze: :jade, measure: 10 })
  mosaic.place_spring(Spring { place: right, glaze: :madder, measure: 8, opens_at: 11 })
  run_to_end(edit mosaic)
  expect tally(mosaic) == [(10, :dry), (0, :waiting)]

  mosaic.top_up(5)
  run_to_end(edit mosaic)
  expect tally(mosaic) == [(15, :dry), (13, :dry)]
}

test "dry springs don't slow the one that's pouring" {
  var mosaic = Mosaic(small)
  for place in wall_down_column(7) {
    mosaic.place_spring(Spring { place, glaze: :jade, measure: 0 })
  }

  mosaic.place_spring(Spring { place: left, glaze: :madder, measure: 99 })
  for _ in 0..30 { mosaic.beat() }
  expect mosaic.floor.poured == 10
}

test "a spring holds back while 48 grains are traveling in its enclosure" {
  var mosaic = Mosaic(Grid { width: 41, height: 41 }), most = 0
  mosaic.place_spring(Spring { place: Place { x: 20, y: 20 }, glaze: :jade, measure: 1200 })
  while not mosaic.is_at_rest() {
    mosaic.beat()
    most = max(most, mosaic.floor.travelers.size)
  }

  expect most == 48 and tally(mosaic) == [(1200, :dry)]
}

test "a tile has one spring at most, and a wall or the rim has none" {
  var mosaic = Mosaic(small)
  mosaic.place_spring(Spring { place: left, glaze: :jade, measure: 1 })
  mosaic.place_spring(Spring { place: left, glaze: :madder, measure: 1 })
  expect mosaic.springs.map(spring => spring.glaze) == [:madder]

  mosaic.build_walls([left])
  for place in [left, Place { x: 0, y: 4 }, Place { x: -5, y: 99 }] {
    mosaic.place_spring(Spring { place, glaze: :jade, measure: 1 })
  }

  expect mosaic.springs.is_empty()
}

test "a swept floor grows exactly the same mosaic again" {
  var mosaic = Mosaic(small)
  mosaic.paint(wall_down_column(5), :zigzag)
  mosaic.place_spring(Spring { place: left, glaze: :jade, measure: 31 })
  mosaic.place_spring(Spring { place: right, glaze: :madder, measure: 33 })
  run_to_end(edit mosaic)
  first = copy mosaic

  mosaic.sweep()
  expect mosaic.floor.poured == 0
  run_to_end(edit mosaic)
  expect mosaic == first
}

type Column = Int where 0 <= it < 13
type Row = Int where 0 <= it < 9

type Meddling =
  | spring(Column, Row, Glaze)
  | wall(Column)
  | erase(Column, Row)
  | paint(Column, Order)
  | run(u8)

test "whatever is done along the way, each spring stops only when it has no vacant tile left" (
  steps: List<Meddling>,
) {
  var mosaic = Mosaic(small)
  for step in steps {
    match step {
      :spring(x, y, glaze) =>
        mosaic.place_spring(Spring { place: Place { x, y }, glaze, measure: 999 })
      :wall(x) => mosaic.build_walls(wall_down_column(x))
      :erase(x, y) => mosaic.erase([Place { x, y }])
      :paint(x, order) => mosaic.paint(wall_down_column(x), order)
      :run(beats) => for _ in 0..beats { mosaic.beat() }
    }
  }

  run_to_end(edit mosaic)
  seats = mosaic.floor.seats
  for tile in small.tiles_at(mosaic.springs.map(spring => spring.place)) {
    for other, label in seats.enclosures.labels {
      expect label != seats.enclosures.labels[tile] or seats.grains[other] is not none
    }
  }
}

test "grains that can't climb out of a falling basin settle once the paint is erased" {
  grid = Grid { width: 5, height: 60 }
  everywhere = List.filled_by(grid.size(), tile => grid.place_of(tile))
  spring = Spring { place: Place { x: 2, y: 55 }, glaze: :jade, measure: 1000 }
  var mosaic = Mosaic(grid)
  mosaic.paint(everywhere, :falling)
  mosaic.place_spring(spring)
  for _ in 0..20_000 { mosaic.beat() }
  expect mosaic.floor.seats.settled < 3 * 35 and not mosaic.is_at_rest()

  mosaic.erase(everywhere.filter(place => place != spring.place))
  run_to_end(edit mosaic)
  expect mosaic.floor.seats.settled == 3 * 58
}

// ## Trapped grains

const deep = Grid { width: 30, height: 60 }

fn lower_columns(first: Int, count: Span) -> List<Place> {
  List.filled_by(count * 57, k => Place { x: first + k % count, y: 2 + k / count })
}

// Walls off a shaft of falling paint down the left side. It's open at the top, so it's part of the
// same enclosure as the bare floor beside it.
fn dig_shaft(edit mosaic: Mosaic, width: Span) {
  mosaic.paint(lower_columns(1, width), :falling)
  mosaic.build_walls(lower_columns(width + 1, 1))
}

test "a spring on bare floor pours its measure, though another's grains are trapped in a shaft" {
  var mosaic = Mosaic(deep)
  dig_shaft(edit mosaic, 3)
  mosaic.place_spring(Spring { place: Place { x: 2, y: 55 }, glaze: :jade, measure: 1000 })
  for _ in 0..20_000 { mosaic.beat() }
  expect mosaic.floor.travelers.size == 48

  mosaic.place_spring(Spring { place: Place { x: 18, y: 30 }, glaze: :madder, measure: 200 })
  for _ in 0..200_000 { mosaic.beat() }
  expect tally(mosaic)[1] == (200, :dry)
}

type Trapped = Int where 1 <= it <= 3
type Delay = Int where 0 <= it <= 3000

test "whatever is trapped beside it, and whenever it's placed, a spring on bare floor runs dry" (
  width: Span,
  trapped: Trapped,
  glaze: Glaze,
  delay: Delay,
  measure: u8,
) {
  var mosaic = Mosaic(deep, long_journey: 300)
  dig_shaft(edit mosaic, width)
  for k in 0..trapped {
    mosaic.place_spring(Spring { place: Place { x: 1, y: 55 - k }, glaze: :jade, measure: 1000 })
  }

  for _ in 0..delay { mosaic.beat() }
  mosaic.place_spring(Spring { place: Place { x: 18, y: 30 }, glaze, measure })
  for _ in 0..4000 { mosaic.beat() }
  expect tally(mosaic)[trapped] == (Size(measure), :dry)

  // The trap mustn't go on swallowing grains, or every beat would take longer than the last.
  expect mosaic.floor.travelers.size <= 48 * trapped
}

// ## Getting stuck

// It's 3 tiles wide and 60 tall.
const shaft = List.filled_by(180, k => Place { x: 1 + k % 3, y: 1 + k / 3 })

fn spring_in_shaft() -> Mosaic {
  var mosaic = Mosaic(Grid { width: 9, height: 62 })
  mosaic.build_walls(List.filled_by(62, y => Place { x: 4, y }))
  mosaic.paint(shaft, :falling)
  mosaic.place_spring(Spring { place: Place { x: 2, y: 60 }, glaze: :jade, measure: 1000 })
  mosaic
}

fn ledger(mosaic: Mosaic) -> (Size, Size, Size) {
  (mosaic.floor.poured, mosaic.floor.seats.settled, mosaic.floor.travelers.size)
}

test "a spring at the bottom of a falling shaft doesn't pour for good" {
  set_time_limit(120s)
  var mosaic = spring_in_shaft()
  for _ in 0..400_000 { mosaic.beat() }
  expect mosaic.beats == 362_405 and ledger(mosaic) == (132, 84, 48)
}

test "a shaft is stuck on the very beat, and fills up once it's painted clockwise" {
  set_time_limit(120s)
  var mosaic = spring_in_shaft()
  for _ in 0..362_404 { mosaic.beat() }
  expect not mosaic.is_stuck() and tally(mosaic) == [(132, :pouring)]
  mosaic.beat()
  expect mosaic.is_stuck() and tally(mosaic) == [(132, :stuck)]

  mosaic.paint(shaft, :clockwise)
  run_to_end(edit mosaic)
  expect ledger(mosaic) == (180, 180, 0) and tally(mosaic) == [(180, :full)]
}

test "grains in a long clockwise row aren't stuck, though none settles for 100,000 beats" {
  set_time_limit(120s)
  var mosaic = Mosaic(Grid { width: 481, height: 3 }), beats_at_476 = 0
  mosaic.place_spring(Spring { place: Place { x: 1, y: 1 }, glaze: :jade, measure: 1000 })
  while not mosaic.has_stopped() {
    mosaic.beat()
    if mosaic.floor.seats.settled == 476 { beats_at_476 += 1 }
  }

  expect beats_at_476 > 100_000 and ledger(mosaic) == (479, 479, 0)
}

type Brief = Size where 3 <= it <= 12

test "whatever is done on falling paint, a floor that gets nowhere stops" (
  patience: Brief,
  steps: List<Pouring>,
) {
  var mosaic = Mosaic(small, patience: patience)
  for x in 0..13 { mosaic.paint(wall_down_column(x), :falling) }
  for step in steps.filter(step => step != :start_over) + [:spring(:west, :jade, 30)] {
    pour(edit mosaic, step)
  }

  // It's watched for as long as the ledger keeps changing.
  loop {
    before = ledger(mosaic)
    for _ in 0..patience { mosaic.beat() }
    if ledger(mosaic) == before { break }
  }

  stopped_at = copy mosaic.beats
  mosaic.beat()
  expect mosaic.beats == stopped_at
}

// ## Against the plain model

// This floor is so small that walls, paint, springs and grains are always in one another's way.
const cramped = Grid { width: 8, height: 6 }

// Some of these are on the rim, or off the floor.
type X = Int where -1 <= it <= 8
type Y = Int where -1 <= it <= 6
type Span = Int where 1 <= it <= 6
type Few = Size where it <= 30

data Patch { x: X, y: Y, width: Span, height: Span }

fn Patch.places(self) -> List<Place> {
  List.filled_by(@width * @height, k => Place { x: @x + k % @width, y: @y + k / @width })
}

type Move =
  | spring(X, Y, Glaze, measure: Few, opens_at: Few)
  | top_up(Few)
  | wall(Patch)
  | erase(Patch)
  | paint(Patch, Order)
  | aim(Patch, Side)
  | run(Few)

fn play_on_both(moves: [Move], patience: Patience = 100_000) {
  var mosaic = Mosaic(cramped, patience: patience), plain = PlainMosaic(cramped, patience: patience)
  for move in moves {
    match move {
      :spring(x, y, glaze, measure, opens_at) => {
        mosaic.place_spring(Spring { place: Place { x, y }, glaze, measure, opens_at })
        plain.place_spring(Spring { place: Place { x, y }, glaze, measure, opens_at })
      }
      :top_up(grains) => {
        mosaic.top_up(grains)
        plain.top_up(grains)
      }
      :wall(patch) => {
        mosaic.build_walls(patch.places())
        plain.build_walls(patch.places())
      }
      :erase(patch) => {
        mosaic.erase(patch.places())
        plain.erase(patch.places())
      }
      :paint(patch, order) => {
        mosaic.paint(patch.places(), order)
        plain.paint(patch.places(), order)
      }
      :aim(patch, side) => {
        mosaic.aim(patch.places(), side)
        plain.aim(patch.places(), side)
      }
      :run(beats) => for _ in 0..beats {
        mosaic.beat()
        plain.beat()
      }
    }

    expect_alike(mosaic, plain)
  }
}

test "whatever is done, every tile, grain and spring is as the plain model has it" (
  moves: List<Move>,
) {
  play_on_both(moves + [:run(30), :run(30)])
}

// Generated lists are mostly short, and seldom catch a grain in the middle of its journey. These
// sessions are long, and meddle every few beats.
test "in a long and busy session, every tile, grain and spring is as the plain model has it" (
  seed: u32,
) {
  var dice = random.new(seed), moves = List<Move>()
  is_aiming = each(false, true)
  for _ in 0..30 {
    (glaze, measure) = (Glaze.all[dice.below(6)], dice.below(8))
    opens_at = dice.below(2) * dice.below(24)
    moves.push(:spring(1 + dice.below(6), 1 + dice.below(4), glaze, measure, opens_at))

    (x, y) = (dice.below(8), dice.below(6))
    patch = Patch { x, y, width: 1 + dice.below(4), height: 1 + dice.below(4) }
    moves.push(match dice.below(7) {
      0 => :top_up(dice.below(4))
      1 => :wall(patch)
      2 => :erase(patch)
      3 | 4 => {
        // A wall that comes straight down again holds up the grains that it catches.
        moves.extend([:wall(patch), :run(1)])
        :erase(patch)
      }
      else => :paint(patch, Order.all[dice.below(7)])
    })

    if is_aiming {
      moves.push(:aim(Patch { ..patch, x: dice.below(6) }, Side.all[dice.below(4)]))
    }

    moves.push(:run(dice.below(8)))
  }

  play_on_both(moves)
  whole_floor = Patch { x: 1, y: 1, width: 6, height: 4 }
  play_on_both([Move.paint(whole_floor, :falling)] + moves, patience: 3)
}

// Those floors are too small for a crowd to gather.
test "in a crowded shaft, the springs hold back just as the plain model's do" {
  set_time_limit(120s)
  (grid, long_journey) = (Grid { width: 5, height: 60 }, each(0, 200, 100_000))
  var mosaic = Mosaic(grid, long_journey: long_journey)
  var plain = PlainMosaic(grid, long_journey: long_journey)
  mosaic.paint(lower_columns(1, 3), :falling)
  plain.paint(lower_columns(1, 3), :falling)
  for y in [55, 50] {
    mosaic.place_spring(Spring { place: Place { x: 2, y }, glaze: :jade, measure: 1000 })
    plain.place_spring(Spring { place: Place { x: 2, y }, glaze: :jade, measure: 1000 })
  }

  for _ in 0..1000 {
    mosaic.beat()
    plain.beat()
  }

  expect_alike(mosaic, plain)
  expect mosaic.floor.travelers.size >= 48
  expect (mosaic.floor.travelers.size > 48) == (long_journey < 1000)
}

// ## Starting over

// There are only a few tiles for springs, so that they're often replaced, erased and walled over.
table Spot | x: Int | y: Int {
  west     | 2      | 4
  center   | 6      | 4
  corner   | 6      | 1
  east     | 10     | 4
}

fn Spot.place(self) -> Place { Place { x: @x, y: @y } }

type Pouring =
  | spring(Spot, Glaze, measure: Few)
  | late_spring(Spot, Glaze, measure: Few, opens_at: Few)
  | top_up(Few)
  | run(u8)
  | finish
  | start_over

fn Pouring.spring_placed(self) -> Spring? {
  match self {
    :spring(spot, glaze, measure) => Spring { place: spot.place(), glaze, measure }
    :late_spring(spot, glaze, measure, opens_at) => Spring {
      place: spot.place(),
      glaze,
      measure,
      opens_at,
    }
    else => none
  }
}

type Building =
  | wall(Column)
  | wall_over(Spot)
  | erase(Spot)
  | paint(Column, Order)
  | aim(Column, Side)

fn Building.places(self) -> List<Place> {
  match self {
    :wall(x) | :paint(x, _) | :aim(x, _) => wall_down_column(x)
    :wall_over(spot) | :erase(spot) => [spot.place()]
  }
}

fn pour(edit mosaic: Mosaic, step: Pouring) {
  match step {
    :top_up(grains) => mosaic.top_up(grains)
    :run(beats) => for _ in 0..beats { mosaic.beat() }
    :finish => run_to_end(edit mosaic)
    :start_over => mosaic.sweep()
    else => if step.spring_placed() is some(spring) { mosaic.place_spring(spring) }
  }
}

fn build(edit mosaic: Mosaic, step: Building) {
  match step {
    :wall(_) | :wall_over(_) => mosaic.build_walls(step.places())
    :erase(_) => mosaic.erase(step.places())
    :paint(_, order) => mosaic.paint(step.places(), order)
    :aim(_, side) => mosaic.aim(step.places(), side)
  }
}

type Step = pour(Pouring) | build(Building)

test "however it was poured since the floor last changed, starting over ends with the same tiles" (
  earlier: List<Step>,
  steps: List<Pouring>,
  false_starts: List<u8>,
) {
  var mosaic = Mosaic(small)
  for step in earlier {
    match step {
      :pour(pouring) => pour(edit mosaic, pouring)
      :build(building) => build(edit mosaic, building)
    }
  }

  mosaic.sweep()
  for step in steps { pour(edit mosaic, step) }
  run_to_end(edit mosaic)
  first = copy mosaic

  for beats in false_starts {
    mosaic.sweep()
    pour(edit mosaic, :run(beats))
  }

  mosaic.sweep()
  run_to_end(edit mosaic)
  expect mosaic.springs == first.springs
  expect mosaic.floor == first.floor
}

test "aiming before the first grain never keeps Start over from growing the same tiles" (
  patience: Brief,
  is_falling: Bool,
  earlier: List<Step>,
  layout: List<(Column, Side, Column, Order)>,
  steps: List<Pouring>,
) {
  var mosaic = Mosaic(small, patience: patience)
  for step in (if is_falling { falling_everywhere } else { [] }) + earlier {
    match step {
      :pour(pouring) => pour(edit mosaic, pouring)
      :build(building) => build(edit mosaic, building)
    }
  }

  mosaic.sweep()
  mosaic.place_spring(Spring { place: left, glaze: :jade, measure: 30 })
  for (aimed, side, painted, order) in layout {
    build(edit mosaic, :aim(aimed, side))
    build(edit mosaic, :paint(painted, order))
  }

  for step in steps + [:finish] { pour(edit mosaic, step) }
  first = copy mosaic
  for step in [Pouring.start_over, :finish] { pour(edit mosaic, step) }
  expect mosaic.floor == first.floor and mosaic.springs == first.springs
}

test "after Start over each arrow begins as it was last aimed, even one that was still waiting" {
  var mosaic = Mosaic(small)
  mosaic.place_spring(Spring { place: left, glaze: :jade, measure: 2 })
  run_to_end(edit mosaic)
  for side in [Side.south, :west] { mosaic.aim([left], side) }
  expect mosaic.floor.turnstiles[4 * 13 + 2].arrow() == :east

  mosaic.sweep()
  expect mosaic.floor.turnstiles[4 * 13 + 2].arrow() == :west
  run_to_end(edit mosaic)
  expect mosaic.floor.seats.grains[3 * 13 + 2] == :jade
}

// A stroke over the falling floor below that leaves it as it was.
type IdleStroke = wall | paint | aim | erase

fn stroke_idly(edit mosaic: Mosaic, stroke: IdleStroke) {
  match stroke {
    :wall => mosaic.build_walls(wall_down_column(9))
    :paint => mosaic.paint(wall_down_column(2), :falling)
    :aim => mosaic.aim(wall_down_column(11), :north)
    :erase => mosaic.erase(wall_down_column(11))
  }
}

test "a floor that got stuck regrows the same tiles, even if idle strokes kept it going" (
  patience: Brief,
  steps: List<(Pouring, IdleStroke?)>,
) {
  var mosaic = Mosaic(small, patience: patience)
  for x in 1..9 { mosaic.paint(wall_down_column(x), :falling) }
  mosaic.build_walls(wall_down_column(9))
  mosaic.place_spring(Spring { place: left, glaze: :jade, measure: 99 })
  run_to_end(edit mosaic)
  for (step, idle_stroke) in steps {
    pour(edit mosaic, step)
    if idle_stroke is some(stroke) {
      stroke_idly(edit mosaic, stroke)
      expect not mosaic.is_stuck()
    }
  }

  run_to_end(edit mosaic)
  first = copy mosaic
  mosaic.sweep()
  run_to_end(edit mosaic)
  expect ledger(mosaic) == ledger(first) and tally(mosaic) == tally(first)
  expect mosaic.floor == with_no_aim_waiting(first.floor)
}

// After Start over each arrow begins at its aim, so none is said to be waiting for it.
fn with_no_aim_waiting(floor: Floor) -> Floor {
  tiles = floor.tiles().map(tile => {
    parts = Parts { ..tile.turnstile.parts(), is_aim_waiting: false }
    Tile { ..tile, turnstile: Turnstile.restored(parts) }
  })

  Floor.restored(floor.grid(), tiles, floor.travelers, floor.poured)
}

test "an aim that only changes what a card says is an idle stroke too" {
  var mosaic = Mosaic(small, patience: 5)
  mosaic.build_walls(wall_down_column(9))
  mosaic.place_spring(Spring { place: right, glaze: :madder, measure: 2 })
  for x in 1..9 { mosaic.paint(wall_down_column(x), :falling) }
  mosaic.place_spring(Spring { place: left, glaze: :jade, measure: 99 })
  run_to_end(edit mosaic)
  expect mosaic.is_stuck()

  mosaic.aim([right], :north)
  expect mosaic.floor.turnstiles[4 * 13 + 10].is_aim_waiting
  run_to_end(edit mosaic)
  first = copy mosaic
  mosaic.sweep()
  run_to_end(edit mosaic)
  expect mosaic.beats == first.beats and mosaic.floor == with_no_aim_waiting(first.floor)
}

// A plain model of starting over is a collector who never sweeps. She takes a new plain mosaic with
// the same walls, paint and aims, and works through her notes by hand. A note's `wait` is how many
// beats went by since the one before it, and `waited` is how many have since the last one done.
// `idle_stroke` is the beat at which she last cut a count short without changing anything.
data Note { wait: Int, step: Pouring }

type Collector {
  plain: PlainMosaic,
  notes: List<Note> = [],
  done: Int = 0,
  waited: Int = 0,
  idle_stroke: Int = 0,
}

fn Collector.take_step(edit self, step: Step) {
  match step {
    :pour(:run(beats)) => for _ in 0..beats { @watch_a_beat() }
    :pour(:finish) => while not @plain.is_still() and not @plain.is_stuck() { @watch_a_beat() }
    :pour(:start_over) => {
      @plain = @plain.bare_copy()
      (@done, @waited) = (0, 0)
    }
    :pour(pouring) => {
      // A spring can't be placed on a wall, so there's nothing to note.
      if pouring.spring_placed() is some(spring) and not @plain.is_open(spring.place) { return }
      if @done < @notes.size { @notes[@done].wait -= @waited }
      @notes.insert(@done, Note { wait: @waited, step: pouring })
    }
    :build(building) => {
      places = building.places()
      before = (@plain.bare_copy(), @notes.size)
      was_counting = @plain.counting_from < @plain.beats and not @plain.has_more_to_come
      var has_turned_arrows = false
      match building {
        :wall(_) | :wall_over(_) => @plain.build_walls(places)
        :erase(_) => @plain.erase(places)
        :paint(_, order) => @plain.paint(places, order)
        :aim(_, side) => has_turned_arrows = @plain.aim(places, side)
      }

      if building is :wall(_) | :wall_over(_) | :erase(_) { @cross_out(places) }
      if was_counting { @idle_stroke = @plain.beats }
      if has_turned_arrows or before != (@plain.bare_copy(), @notes.size) { @idle_stroke = 0 }
    }
  }

  @follow_notes()
}

fn Collector.watch_a_beat(edit self) {
  if @plain.is_still() or @plain.is_stuck() { return }
  @plain.beat()
  @waited += 1
  @follow_notes()
}

fn Collector.follow_notes(edit self) {
  while @done < @notes.size and (@waited == @notes[@done].wait or @plain.is_still()) {
    step = @notes[@done].step
    if step is :top_up(grains) { @plain.top_up(grains) }
    if step.spring_placed() is some(spring) { @plain.place_spring(spring) }
    (@done, @waited) = (@done + 1, 0)
  }

  if @plain.beats == @idle_stroke { @plain.counting_from = @plain.beats }
  @plain.has_more_to_come = @done < @notes.size or @plain.beats < @idle_stroke
}

// When a note is crossed out, its wait is added to the next one's.
fn Collector.cross_out(edit self, places: [Place]) {
  for k in reverse 0..@notes.size {
    place = @notes[k].step.spring_placed()?.place else continue
    if not places.has(place) { continue }
    wait = @notes.remove(k).wait
    if k < @notes.size { @notes[k].wait += wait }
    if k == @done - 1 { @waited += wait }
    if k < @done { @done -= 1 }
  }
}

test "whatever is done before or while it regrows, it pours as a collector would from her notes" (
  rounds: List<List<Step>>,
) {
  regrow_on_both(rounds)
}

const falling_everywhere = List.filled_by(13, x => Step.build(:paint(x, :falling)))

test "it gets stuck just when the collector's floor does, whatever is done as it regrows" (
  patience: Brief,
  rounds: List<List<Step>>,
) {
  opening =
    falling_everywhere + [:pour(:spring(:west, :jade, 30)), :pour(:finish), :pour(:top_up(30))]
  regrow_on_both([opening] + rounds, patience: patience)
}

test "a step counts as one of another order if its tile took up new paint earlier in that beat" {
  regrow_on_both(
    [
      falling_everywhere + [:pour(:spring(:west, :jade, 30)), :pour(:finish), :pour(:top_up(30))],
      [:build(:paint(2, :counterclockwise))],
      [
        :pour(:finish), :build(:wall(3)), :build(:erase(:corner)),
        :pour(:spring(:corner, :jade, 20)), :build(:wall_over(:center)), :pour(:finish),
        :build(:paint(4, :clockwise)), :pour(:finish),
      ],
    ],
    patience: 5,
  )
}

fn regrow_on_both(rounds: [List<Step>], patience: Patience = 100_000) {
  var mosaic = Mosaic(small, patience: patience)
  var collector = Collector { plain: PlainMosaic(small, patience: patience) }
  for step in rounds.flat_map(steps => steps + [:pour(:start_over)]) + [:pour(:finish)] {
    collector.take_step(step)
    match step {
      :pour(pouring) => pour(edit mosaic, pouring)
      :build(building) => build(edit mosaic, building)
    }

    expect_alike(mosaic, collector.plain)
  }
}

// ## Taking it apart, and putting it together

test "whatever has been done, a mosaic is put together again just as it was" (
  patience: Brief,
  is_falling: Bool,
  steps: List<Step>,
) {
  var mosaic = Mosaic(small, patience: patience)
  for step in (if is_falling { falling_everywhere } else { [] }) + steps {
    match step {
      :pour(pouring) => pour(edit mosaic, pouring)
      :build(building) => build(edit mosaic, building)
    }

    expect Mosaic.restored(small, mosaic.floor.tiles(), mosaic.progress(), patience: patience)
      == mosaic
  }
}

// It has grains traveling, and two deeds each behind it and ahead.
fn half_regrown() -> Mosaic {
  var mosaic = Mosaic(small)
  mosaic.build_walls([Place { x: 6, y: 4 }])
  for place in [left, right] {
    mosaic.place_spring(Spring { place, glaze: :jade, measure: 20 })
    mosaic.beat()
    mosaic.top_up(5)
    run_to_end(edit mosaic)
  }

  mosaic.sweep()
  while mosaic.floor.poured < 20 { mosaic.beat() }
  mosaic
}

type Forgery =
  | extra_grain_poured
  | grain_taken_away
  | gap_in_rim
  | traveler_off_floor
  | traveler_from_off_floor
  | winner_from_vacant_tile
  | territory_of_no_grain
  | spring_on_wall
  | spring_on_spring
  | spring_to_come_on_rim
  | spring_past_measure
  | spring_to_come_has_poured
  | past_reversed
  | past_after_now
  | deed_overdue
  | deed_due
  | resting_with_more_to_come
  | counting_with_more_to_come

// Returns the rule that it has broken.
fn forge(forgery: Forgery, edit tiles: List<Tile>, edit progress: Progress) -> Breach {
  (spring, first_tile) = (progress.springs[0], 4 * 13 + 2)
  match forgery {
    :extra_grain_poured => progress.poured += 1
    :grain_taken_away => tiles[first_tile].grain = none
    :gap_in_rim => tiles[13].is_wall = false
    :traveler_off_floor => progress.travelers[0].tile = 13 * 9
    :traveler_from_off_floor => progress.travelers[0].came_from = 13 * 9
    :winner_from_vacant_tile =>
      (progress.travelers[0].has_won_tile, progress.travelers[0].came_from) = (true, 0)
    :territory_of_no_grain => tiles[first_tile].territory = :madder
    :spring_on_wall => progress.springs[0].place.x = 6
    :spring_on_spring => progress.springs.push(spring)
    :spring_to_come_on_rim =>
      progress.ahead[0].deed = :place_spring(Spring { ..spring, place: Place { x: 0, y: 4 } })
    :spring_past_measure => progress.springs[0].measure = 19
    :spring_to_come_has_poured => progress.ahead[0].deed = :place_spring(spring)
    :past_reversed => progress.past.reverse()
    :past_after_now => progress.now = 0
    :deed_overdue => progress.ahead[0].time = progress.now - 1
    :deed_due => progress.ahead[0].time = progress.now
    :resting_with_more_to_come => {
      progress.poured -= replace(edit progress.travelers, []).size
      progress.springs.clear()
    }
    :counting_with_more_to_come => progress.fruitless_beats = 1
  }

  match forgery {
    :extra_grain_poured | :grain_taken_away => :lost_grains
    :gap_in_rim => :open_rim
    :traveler_off_floor | :traveler_from_off_floor | :winner_from_vacant_tile => :stray_grain
    :territory_of_no_grain => :unpoured_glaze
    :spring_on_wall | :spring_on_spring | :spring_to_come_on_rim => :stray_spring
    :spring_past_measure | :spring_to_come_has_poured => :overdrawn_spring
    else => :muddled_record
  }
}

test "parts that break a rule aren't put together" {
  mosaic = half_regrown()
  var tiles = mosaic.floor.tiles(), progress = mosaic.progress()
  expect Mosaic.restored(small, tiles, progress) == mosaic

  broken = forge(Forgery.all[each(0..Forgery.all.size)], edit tiles, edit progress)
  expect Mosaic.restored(small, tiles, progress) fails broken
}
