import random
import ./collector { play_on_both }
import ./moves {
  Brief, Column, Move, Patch, Pouring, Span, Spot, block, falling_everywhere, ledger, play,
  run_to_end, small, tally,
}
import ./plain { PlainMosaic, expect_alike }
import ./turnstile { Parts, Turnstile }

const left = Spot.west.place()
const right = Spot.east.place()

fn column(x: Column) -> List<Place> { Patch.column(x).places() }

test "a spring stops when its enclosure is full, while its neighbor pours its whole measure" {
  var mosaic = Mosaic(small)
  mosaic.build_walls(column(4))
  mosaic.place_spring(Spring { place: left, glaze: :jade, measure: 30 })
  mosaic.place_spring(Spring { place: right, glaze: :madder, measure: 30 })
  run_to_end(edit mosaic)
  expect tally(mosaic) == [(21, :full), (30, :dry)]
  expect mosaic.floor.seats.settled == 51

  mosaic.erase([Place { x: 4, y: 1 }])
  run_to_end(edit mosaic)
  expect tally(mosaic) == [(30, :dry), (30, :dry)]
}

test "springs that pour at once share an enclosure evenly, and leave no grain over" {
  var mosaic = Mosaic(Grid { width: 14, height: 9 })
  for place in [left, right, Place { x: 6, y: 1 }] {
    mosaic.place_spring(Spring { place, glaze: :jade, measure: 1000 })
  }

  run_to_end(edit mosaic)
  expect tally(mosaic) == [(28, :full), (28, :full), (28, :full)]
  expect mosaic.floor.travelers.is_empty()
}

test "a spring can wait its turn, and topping up opens it" {
  var mosaic = Mosaic(small)
  mosaic.place_spring(Spring { place: left, glaze: :jade, measure: 10 })
  mosaic.place_spring(Spring { place: right, glaze: :madder, measure: 8, opens_at: 11 })
  run_to_end(edit mosaic)
  expect tally(mosaic) == [(10, :dry), (0, :waiting)]

  mosaic.top_up(5)
  run_to_end(edit mosaic)
  expect tally(mosaic) == [(15, :dry), (13, :dry)]
}

test "dry springs don't slow the one that's pouring" {
  var mosaic = Mosaic(small)
  for place in column(7) {
    mosaic.place_spring(Spring { place, glaze: :jade, measure: 0 })
  }

  mosaic.place_spring(Spring { place: left, glaze: :madder, measure: 99 })
  for _ in 0..30 { mosaic.beat() }
  expect mosaic.floor.poured == 10
}

test "a spring holds back while 48 grains are traveling in its enclosure" {
  var mosaic = Mosaic(Grid { width: 41, height: 41 }), most = 0
  mosaic.place_spring(Spring { place: Place { x: 20, y: 20 }, glaze: :jade, measure: 1200 })
  while not mosaic.is_at_rest() {
    mosaic.beat()
    most = max(most, mosaic.floor.travelers.size)
  }

  expect most == 48 and tally(mosaic) == [(1200, :dry)]
}

test "a tile has one spring at most, and a wall or the rim has none" {
  var mosaic = Mosaic(small)
  mosaic.place_spring(Spring { place: left, glaze: :jade, measure: 1 })
  mosaic.place_spring(Spring { place: left, glaze: :madder, measure: 1 })
  expect mosaic.springs.map(spring => spring.glaze) == [:madder]

  mosaic.build_walls([left])
  for place in [left, Place { x: 0, y: 4 }, Place { x: -5, y: 99 }] {
    mosaic.place_spring(Spring { place, glaze: :jade, measure: 1 })
  }

  expect mosaic.springs.is_empty()
}

test "a swept floor grows exactly the same mosaic again" {
  var mosaic = Mosaic(small)
  mosaic.paint(column(5), :zigzag)
  mosaic.place_spring(Spring { place: left, glaze: :jade, measure: 31 })
  mosaic.place_spring(Spring { place: right, glaze: :madder, measure: 33 })
  run_to_end(edit mosaic)
  first = copy mosaic

  mosaic.sweep()
  expect mosaic.floor.poured == 0
  run_to_end(edit mosaic)
  expect mosaic == first
}

test "whatever is done along the way, each spring stops only when it has no vacant tile left" (
  moves: List<Move>,
) {
  var mosaic = Mosaic(small)
  for move in moves {
    play(edit mosaic, [move])

    // That's more than the floor can hold, so no spring runs dry.
    if move is :spring(_, _, _) | :late_spring(_, _, _, _) { mosaic.top_up(999) }
  }

  run_to_end(edit mosaic)
  opened = mosaic.springs.filter(spring => spring.opens_at <= mosaic.floor.poured)
  seats = mosaic.floor.seats
  for tile in small.tiles_at(opened.map(spring => spring.place)) {
    for other, label in seats.enclosures.labels {
      expect label != seats.enclosures.labels[tile] or seats.grains[other] is not none
    }
  }
}

test "grains that can't climb out of a falling basin settle once the paint is erased" {
  grid = Grid { width: 5, height: 60 }
  everywhere = List.filled_by(grid.size(), tile => grid.place_of(tile))
  spring = Spring { place: Place { x: 2, y: 55 }, glaze: :jade, measure: 1000 }
  var mosaic = Mosaic(grid)
  mosaic.paint(everywhere, :falling)
  mosaic.place_spring(spring)
  for _ in 0..20_000 { mosaic.beat() }
  expect mosaic.floor.seats.settled < 3 * 35 and not mosaic.is_at_rest()

  mosaic.erase(everywhere.filter(place => place != spring.place))
  run_to_end(edit mosaic)
  expect mosaic.floor.seats.settled == 3 * 58
}

// ## Trapped grains

const deep = Grid { width: 30, height: 60 }

fn lower_columns(first: Int, count: Span) -> List<Place> { block(first, 2, count, 57) }

// Walls off a shaft of falling paint down the left side. It's open at the top, so it's part of the
// same enclosure as the bare floor beside it.
fn dig_shaft(edit mosaic: Mosaic, width: Span) {
  mosaic.paint(lower_columns(1, width), :falling)
  mosaic.build_walls(lower_columns(width + 1, 1))
}

test "a spring on bare floor pours its measure, though another's grains are trapped in a shaft" {
  var mosaic = Mosaic(deep)
  dig_shaft(edit mosaic, 3)
  mosaic.place_spring(Spring { place: Place { x: 2, y: 55 }, glaze: :jade, measure: 1000 })
  for _ in 0..20_000 { mosaic.beat() }
  expect mosaic.floor.travelers.size == 48

  mosaic.place_spring(Spring { place: Place { x: 18, y: 30 }, glaze: :madder, measure: 200 })
  for _ in 0..200_000 { mosaic.beat() }
  expect tally(mosaic)[1] == (200, :dry)
}

type Trapped = Int where 1 <= it <= 3
type Delay = Int where 0 <= it <= 3000

test "whatever is trapped beside it, and whenever it's placed, a spring on bare floor runs dry" (
  width: Span,
  trapped: Trapped,
  glaze: Glaze,
  delay: Delay,
  measure: u8,
) {
  var mosaic = Mosaic(deep, long_journey: 300)
  dig_shaft(edit mosaic, width)
  for k in 0..trapped {
    mosaic.place_spring(Spring { place: Place { x: 1, y: 55 - k }, glaze: :jade, measure: 1000 })
  }

  for _ in 0..delay { mosaic.beat() }
  mosaic.place_spring(Spring { place: Place { x: 18, y: 30 }, glaze, measure })
  for _ in 0..4000 { mosaic.beat() }
  expect tally(mosaic)[trapped] == (Size(measure), :dry)

  // The trap mustn't go on swallowing grains, or every beat would take longer than the last.
  expect mosaic.floor.travelers.size <= 48 * trapped
}

// ## Getting stuck

const shaft = block(1, 1, 3, 60)

fn spring_in_shaft() -> Mosaic {
  var mosaic = Mosaic(Grid { width: 9, height: 62 })
  mosaic.build_walls(block(4, 0, 1, 62))
  mosaic.paint(shaft, :falling)
  mosaic.place_spring(Spring { place: Place { x: 2, y: 60 }, glaze: :jade, measure: 1000 })
  mosaic
}

test "a spring at the bottom of a falling shaft doesn't pour for good" {
  set_time_limit(120s)
  var mosaic = spring_in_shaft()
  for _ in 0..400_000 { mosaic.beat() }
  expect mosaic.beats == 362_405 and ledger(mosaic) == (132, 84, 48)
}

test "a shaft is stuck on the very beat, and fills up once it's painted clockwise" {
  set_time_limit(120s)
  var mosaic = spring_in_shaft()
  for _ in 0..362_404 { mosaic.beat() }
  expect not mosaic.is_stuck() and tally(mosaic) == [(132, :pouring)]
  mosaic.beat()
  expect mosaic.is_stuck() and tally(mosaic) == [(132, :stuck)]

  mosaic.paint(shaft, :clockwise)
  run_to_end(edit mosaic)
  expect ledger(mosaic) == (180, 180, 0) and tally(mosaic) == [(180, :full)]
}

test "grains in a long clockwise row aren't stuck, though none settles for 100,000 beats" {
  set_time_limit(120s)
  var mosaic = Mosaic(Grid { width: 481, height: 3 }), beats_at_476 = 0
  mosaic.place_spring(Spring { place: Place { x: 1, y: 1 }, glaze: :jade, measure: 1000 })
  while not mosaic.has_stopped() {
    mosaic.beat()
    if mosaic.floor.seats.settled == 476 { beats_at_476 += 1 }
  }

  expect beats_at_476 > 100_000 and ledger(mosaic) == (479, 479, 0)
}

test "whatever is done on falling paint, a floor that gets nowhere stops" (
  patience: Brief,
  moves: List<Pouring>,
) {
  var mosaic = Mosaic(small, patience: patience)
  play(edit mosaic, falling_everywhere)
  play(edit mosaic, moves.filter(move => move != :start_over))
  play(edit mosaic, [:spring(:west, :jade, 30)])

  // It's watched for as long as the ledger keeps changing.
  loop {
    before = ledger(mosaic)
    for _ in 0..patience { mosaic.beat() }
    if ledger(mosaic) == before { break }
  }

  stopped_at = copy mosaic.beats
  mosaic.beat()
  expect mosaic.beats == stopped_at
}

// ## Against the plain model

// This floor is so small that walls, paint, springs and grains are always in one another's way.
const cramped = Grid { width: 8, height: 6 }

test "whatever is done, every tile, grain and spring is as the plain model has it" (
  moves: List<Move>,
) {
  play_on_both(cramped, moves + [:run(30), :run(30)])
}

// Generated lists are mostly short, and seldom catch a grain in the middle of its journey. These
// sessions are long, and meddle every few beats.
test "in a long and busy session, every tile, grain and spring is as the plain model has it" (
  seed: u32,
) {
  var dice = random.new(seed), moves = List<Move>()
  is_aiming = each(false, true)
  for _ in 0..30 {
    (glaze, measure) = (Glaze.all[dice.below(6)], dice.below(8))
    opens_at = dice.below(2) * dice.below(24)
    moves.push(:late_spring(:at(1 + dice.below(6), 1 + dice.below(4)), glaze, measure, opens_at))

    (x, y) = (dice.below(8), dice.below(6))
    (width, height) = (1 + dice.below(4), 1 + dice.below(4))
    patch = Patch.block(x, y, width, height)
    moves.push(match dice.below(7) {
      0 => :top_up(dice.below(4))
      1 => :wall(patch)
      2 => :erase(patch)
      3 | 4 => {
        // A wall that comes straight down again holds up the grains that it catches.
        moves.extend([:wall(patch), :run(1)])
        :erase(patch)
      }
      else => :paint(patch, Order.all[dice.below(7)])
    })

    if is_aiming {
      moves.push(:aim(:block(dice.below(6), y, width, height), Side.all[dice.below(4)]))
    }

    moves.push(:run(u8(dice.below(8))))
  }

  play_on_both(cramped, moves)
  play_on_both(cramped, [Move.paint(:block(1, 1, 6, 4), :falling)] + moves, patience: 3)
}

// Those floors are too small for a crowd to gather.
test "in a crowded shaft, the springs hold back just as the plain model's do" {
  set_time_limit(120s)
  (grid, long_journey) = (Grid { width: 5, height: 60 }, each(0, 200, 100_000))
  var mosaic = Mosaic(grid, long_journey: long_journey)
  var plain = PlainMosaic(grid, long_journey: long_journey)
  mosaic.paint(lower_columns(1, 3), :falling)
  plain.paint(lower_columns(1, 3), :falling)
  for y in [55, 50] {
    mosaic.place_spring(Spring { place: Place { x: 2, y }, glaze: :jade, measure: 1000 })
    plain.place_spring(Spring { place: Place { x: 2, y }, glaze: :jade, measure: 1000 })
  }

  for _ in 0..1000 {
    mosaic.beat()
    plain.beat()
  }

  expect_alike(mosaic, plain)
  expect mosaic.floor.travelers.size >= 48
  expect (mosaic.floor.travelers.size > 48) == (long_journey < 1000)
}

// ## Starting over

test "however it was poured since the floor last changed, starting over ends with the same tiles" (
  earlier: List<Move>,
  pouring: List<Pouring>,
  false_starts: List<u8>,
) {
  var mosaic = Mosaic(small)
  play(edit mosaic, earlier + [:start_over])
  play(edit mosaic, pouring)
  run_to_end(edit mosaic)
  first = copy mosaic

  for beats in false_starts { play(edit mosaic, [:start_over, :run(beats)]) }
  play(edit mosaic, [:start_over, :finish])
  expect mosaic.springs == first.springs
  expect mosaic.floor == first.floor
}

test "aiming before the first grain never keeps Start over from growing the same tiles" (
  patience: Brief,
  is_falling: Bool,
  earlier: List<Move>,
  layout: List<(Patch, Side, Patch, Order)>,
  pouring: List<Pouring>,
) {
  var mosaic = Mosaic(small, patience: patience)
  if is_falling { play(edit mosaic, falling_everywhere) }
  play(edit mosaic, earlier + [:start_over, :spring(:west, :jade, 30)])
  for (aimed, side, painted, order) in layout {
    play(edit mosaic, [:aim(aimed, side), :paint(painted, order)])
  }

  play(edit mosaic, pouring)
  run_to_end(edit mosaic)
  first = copy mosaic
  play(edit mosaic, [:start_over, :finish])
  expect mosaic.floor == first.floor and mosaic.springs == first.springs
}

test "after Start over each arrow begins as it was last aimed, even one that was still waiting" {
  var mosaic = Mosaic(small)
  mosaic.place_spring(Spring { place: left, glaze: :jade, measure: 2 })
  run_to_end(edit mosaic)
  for side in [Side.south, :west] { mosaic.aim([left], side) }
  expect mosaic.floor.turnstiles[4 * 13 + 2].arrow() == :east

  mosaic.sweep()
  expect mosaic.floor.turnstiles[4 * 13 + 2].arrow() == :west
  run_to_end(edit mosaic)
  expect mosaic.floor.seats.grains[3 * 13 + 2] == :jade
}

// Each of these leaves the falling floor below as it was.
const stirs: List<Move> = [
  :wall(:column(9)), :paint(:column(2), :falling), :aim(:column(11), :north), :erase(:column(11)),
]

type Stir = Size where it < stirs.size

test "a floor that got stuck regrows the same tiles, even if stirs kept it going" (
  patience: Brief,
  moves: List<(Pouring, Stir?)>,
) {
  var mosaic = Mosaic(small, patience: patience)
  for x in 1..9 { mosaic.paint(column(x), :falling) }
  mosaic.build_walls(column(9))
  mosaic.place_spring(Spring { place: left, glaze: :jade, measure: 99 })
  run_to_end(edit mosaic)
  for (move, stir) in moves {
    // The eraser would take this spring away, which is a change.
    if move is :spring(:at(11, _), _, _) | :late_spring(:at(11, _), _, _, _) { continue }
    play(edit mosaic, [move])
    if stir is some(k) {
      play(edit mosaic, [stirs[k]])
      expect not mosaic.is_stuck()
    }
  }

  run_to_end(edit mosaic)
  first = copy mosaic
  play(edit mosaic, [:start_over, :finish])
  expect ledger(mosaic) == ledger(first) and tally(mosaic) == tally(first)
  expect mosaic.floor == with_no_aim_waiting(first.floor)
}

// After Start over each arrow begins at its aim, so none is said to be waiting for it.
fn with_no_aim_waiting(floor: Floor) -> Floor {
  tiles = floor.tiles().map(tile => {
    parts = Parts { ..tile.turnstile.parts(), is_aim_waiting: false }
    Tile { ..tile, turnstile: Turnstile.restored(parts) }
  })

  Floor.restored(floor.grid(), tiles, floor.travelers, floor.poured)
}

test "an aim that only changes what a card says is a stir too" {
  var mosaic = Mosaic(small, patience: 5)
  mosaic.build_walls(column(9))
  mosaic.place_spring(Spring { place: right, glaze: :madder, measure: 2 })
  for x in 1..9 { mosaic.paint(column(x), :falling) }
  mosaic.place_spring(Spring { place: left, glaze: :jade, measure: 99 })
  run_to_end(edit mosaic)
  expect mosaic.is_stuck()

  mosaic.aim([right], :north)
  expect mosaic.floor.turnstiles[4 * 13 + 10].is_aim_waiting
  run_to_end(edit mosaic)
  first = copy mosaic
  mosaic.sweep()
  run_to_end(edit mosaic)
  expect mosaic.beats == first.beats and mosaic.floor == with_no_aim_waiting(first.floor)
}

// Each round ends with Start over.
fn regrow_on_both(rounds: [List<Move>], patience: Patience = 100_000) {
  moves = rounds.flat_map(round => round + [:start_over]) + [:finish]
  play_on_both(small, moves, patience: patience)
}

test "whatever is done before or while it regrows, it pours as a collector would from her notes" (
  rounds: List<List<Move>>,
) {
  regrow_on_both(rounds)
}

const falling_pour = falling_everywhere + [:spring(:west, :jade, 30), :finish, :top_up(30)]

test "it gets stuck just when the collector's floor does, whatever is done as it regrows" (
  patience: Brief,
  rounds: List<List<Move>>,
) {
  regrow_on_both([falling_pour] + rounds, patience: patience)
}

test "a step counts as one of another order if its tile took up new paint earlier in that beat" {
  regrow_on_both(
    [
      falling_pour,
      [:paint(:column(2), :counterclockwise)],
      [
        :finish, :wall(:column(3)), :erase(:tile(:corner)), :spring(:corner, :jade, 20),
        :wall(:tile(:center)), :finish, :paint(:column(4), :clockwise), :finish,
      ],
    ],
    patience: 5,
  )
}

// ## Taking it apart, and putting it together

test "whatever has been done, a mosaic is put together again just as it was" (
  patience: Brief,
  is_falling: Bool,
  moves: List<Move>,
) {
  var mosaic = Mosaic(small, patience: patience)
  for move in (if is_falling { falling_everywhere } else { [] }) + moves {
    play(edit mosaic, [move])
    expect Mosaic.restored(small, mosaic.floor.tiles(), mosaic.progress(), patience: patience)
      == mosaic
  }
}

// It has grains traveling, and two deeds each behind it and ahead.
fn half_regrown() -> Mosaic {
  var mosaic = Mosaic(small)
  mosaic.build_walls([Place { x: 6, y: 4 }])
  for place in [left, right] {
    mosaic.place_spring(Spring { place, glaze: :jade, measure: 20 })
    mosaic.beat()
    mosaic.top_up(5)
    run_to_end(edit mosaic)
  }

  mosaic.sweep()
  while mosaic.floor.poured < 20 { mosaic.beat() }
  mosaic
}

type Forgery =
  | extra_grain_poured
  | grain_taken_away
  | gap_in_rim
  | traveler_off_floor
  | traveler_from_off_floor
  | winner_from_vacant_tile
  | territory_of_no_grain
  | spring_on_wall
  | spring_on_spring
  | spring_to_come_on_rim
  | spring_past_measure
  | spring_to_come_has_poured
  | past_reversed
  | past_after_now
  | deed_overdue
  | deed_due
  | resting_with_more_to_come
  | counting_with_more_to_come

// Returns the rule that it has broken.
fn forge(forgery: Forgery, edit tiles: List<Tile>, edit progress: Progress) -> Breach {
  (spring, first_tile) = (progress.springs[0], 4 * 13 + 2)
  match forgery {
    :extra_grain_poured => progress.poured += 1
    :grain_taken_away => tiles[first_tile].grain = none
    :gap_in_rim => tiles[13].is_wall = false
    :traveler_off_floor => progress.travelers[0].tile = 13 * 9
    :traveler_from_off_floor => progress.travelers[0].came_from = 13 * 9
    :winner_from_vacant_tile =>
      (progress.travelers[0].has_won_tile, progress.travelers[0].came_from) = (true, 0)
    :territory_of_no_grain => tiles[first_tile].territory = :madder
    :spring_on_wall => progress.springs[0].place.x = 6
    :spring_on_spring => progress.springs.push(spring)
    :spring_to_come_on_rim =>
      progress.ahead[0].deed = :place_spring(Spring { ..spring, place: Place { x: 0, y: 4 } })
    :spring_past_measure => progress.springs[0].measure = 19
    :spring_to_come_has_poured => progress.ahead[0].deed = :place_spring(spring)
    :past_reversed => progress.past.reverse()
    :past_after_now => progress.now = 0
    :deed_overdue => progress.ahead[0].time = progress.now - 1
    :deed_due => progress.ahead[0].time = progress.now
    :resting_with_more_to_come => {
      progress.poured -= replace(edit progress.travelers, []).size
      progress.springs.clear()
    }
    :counting_with_more_to_come => progress.fruitless_beats = 1
  }

  match forgery {
    :extra_grain_poured | :grain_taken_away => :lost_grains
    :gap_in_rim => :open_rim
    :traveler_off_floor | :traveler_from_off_floor | :winner_from_vacant_tile => :stray_grain
    :territory_of_no_grain => :unpoured_glaze
    :spring_on_wall | :spring_on_spring | :spring_to_come_on_rim => :stray_spring
    :spring_past_measure | :spring_to_come_has_poured => :overdrawn_spring
    else => :muddled_record
  }
}

test "parts that break a rule aren't put together" {
  mosaic = half_regrown()
  var tiles = mosaic.floor.tiles(), progress = mosaic.progress()
  expect Mosaic.restored(small, tiles, progress) == mosaic

  broken = forge(Forgery.all[each(0..Forgery.all.size)], edit tiles, edit progress)
  expect Mosaic.restored(small, tiles, progress) fails broken
}
