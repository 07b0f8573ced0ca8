// Grains that falling paint traps, and floors that get stuck.
import ./glaze { Glaze }
import ./grid { Grid, Place }
import ./mosaic { Mosaic, Spring }
import ./moves {
  Brief, Pouring, Span, block, falling_everywhere, ledger, play, run_to_end, small, tally,
}

// ## Trapped grains

const deep = Grid { width: 30, height: 60 }

fn lower_columns(first: Int, count: Span) -> List<Place> { block(first, 2, count, 57) }

// Walls off a shaft of falling paint down the left side. It's open at the top, so it's part of the
// same enclosure as the bare floor beside it.
fn dig_shaft(edit mosaic: Mosaic, width: Span) {
  mosaic.paint(lower_columns(1, width), :falling)
  mosaic.build_walls(lower_columns(width + 1, 1))
}

test "grains that can't climb out of a falling basin settle once the paint is erased" {
  grid = Grid { width: 5, height: 60 }
  everywhere = List.filled_by(grid.size(), tile => grid.place_of(tile))
  spring = Spring { place: Place { x: 2, y: 55 }, glaze: :jade, measure: 1000 }
  var mosaic = Mosaic(grid)
  mosaic.paint(everywhere, :falling)
  mosaic.place_spring(spring)
  for _ in 0..20_000 { mosaic.beat() }
  expect mosaic.floor.seats.settled < 3 * 35 and not mosaic.is_at_rest()

  mosaic.erase(everywhere.filter(place => place != spring.place))
  run_to_end(edit mosaic)
  expect mosaic.floor.seats.settled == 3 * 58
}

test "a spring on bare floor pours its measure, though another's grains are trapped in a shaft" {
  var mosaic = Mosaic(deep)
  dig_shaft(edit mosaic, 3)
  mosaic.place_spring(Spring { place: Place { x: 2, y: 55 }, glaze: :jade, measure: 1000 })
  for _ in 0..20_000 { mosaic.beat() }
  expect mosaic.floor.travelers.size == 48

  mosaic.place_spring(Spring { place: Place { x: 18, y: 30 }, glaze: :madder, measure: 200 })
  for _ in 0..200_000 { mosaic.beat() }
  expect tally(mosaic)[1] == (200, :dry)
}

type Trapped = Int where 1 <= it <= 3
type Delay = Int where 0 <= it <= 3000

test "whatever is trapped beside it, and whenever it's placed, a spring on bare floor runs dry" (
  width: Span,
  trapped: Trapped,
  glaze: Glaze,
  delay: Delay,
  measure: u8,
) {
  var mosaic = Mosaic(deep, long_journey: 300)
  dig_shaft(edit mosaic, width)
  for k in 0..trapped {
    mosaic.place_spring(Spring { place: Place { x: 1, y: 55 - k }, glaze: :jade, measure: 1000 })
  }

  for _ in 0..delay { mosaic.beat() }
  mosaic.place_spring(Spring { place: Place { x: 18, y: 30 }, glaze, measure })
  for _ in 0..4000 { mosaic.beat() }
  expect tally(mosaic)[trapped] == (Size(measure), :dry)

  // The trap mustn't go on swallowing grains, or every beat would take longer than the last.
  expect mosaic.floor.travelers.size <= 48 * trapped
}

// ## Getting stuck

const shaft = block(1, 1, 3, 60)

fn spring_in_shaft() -> Mosaic {
  var mosaic = Mosaic(Grid { width: 9, height: 62 })
  mosaic.build_walls(block(4, 0, 1, 62))
  mosaic.paint(shaft, :falling)
  mosaic.place_spring(Spring { place: Place { x: 2, y: 60 }, glaze: :jade, measure: 1000 })
  mosaic
}

test "a spring at the bottom of a falling shaft doesn't pour for good" {
  set_time_limit(120s)
  var mosaic = spring_in_shaft()
  for _ in 0..400_000 { mosaic.beat() }
  expect mosaic.beats == 362_405 and ledger(mosaic) == (132, 84, 48)
}

test "a shaft is stuck on the very beat, and fills up once it's painted clockwise" {
  set_time_limit(120s)
  var mosaic = spring_in_shaft()
  for _ in 0..362_404 { mosaic.beat() }
  expect not mosaic.is_stuck() and tally(mosaic) == [(132, :pouring)]
  mosaic.beat()
  expect mosaic.is_stuck() and tally(mosaic) == [(132, :stuck)]

  mosaic.paint(shaft, :clockwise)
  run_to_end(edit mosaic)
  expect ledger(mosaic) == (180, 180, 0) and tally(mosaic) == [(180, :full)]
}

test "grains in a long clockwise row aren't stuck, though none settles for 100,000 beats" {
  set_time_limit(120s)
  var mosaic = Mosaic(Grid { width: 481, height: 3 }), beats_at_476 = 0
  mosaic.place_spring(Spring { place: Place { x: 1, y: 1 }, glaze: :jade, measure: 1000 })
  while not mosaic.has_stopped() {
    mosaic.beat()
    if mosaic.floor.seats.settled == 476 { beats_at_476 += 1 }
  }

  expect beats_at_476 > 100_000 and ledger(mosaic) == (479, 479, 0)
}

test "whatever is done on falling paint, a floor that gets nowhere stops" (
  patience: Brief,
  moves: List<Pouring>,
) {
  var mosaic = Mosaic(small, patience: patience)
  play(edit mosaic, falling_everywhere)
  play(edit mosaic, moves.filter(move => move != :start_over))
  play(edit mosaic, [:spring(:west, :jade, 30)])

  // It's watched for as long as the ledger keeps changing.
  loop {
    before = ledger(mosaic)
    for _ in 0..patience { mosaic.beat() }
    if ledger(mosaic) == before { break }
  }

  stopped_at = copy mosaic.beats
  mosaic.beat()
  expect mosaic.beats == stopped_at
}
