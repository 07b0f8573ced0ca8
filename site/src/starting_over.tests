// Start over, against the floor's own first run and against the collector's notes.
import ./collector { play_on_both }
import ./floor { Floor, Tile }
import ./grid { Side }
import ./mosaic { Mosaic, Patience, Spring }
import ./moves {
  Brief, Move, Patch, Pouring, column, east, falling_everywhere, ledger, play, run_to_end, small,
  tally, west,
}
import ./turnstile { Order, Parts, Turnstile }

test "a swept floor grows exactly the same mosaic again" {
  var mosaic = Mosaic(small)
  mosaic.paint(column(5), :zigzag)
  mosaic.place_spring(Spring { place: west, glaze: :jade, measure: 31 })
  mosaic.place_spring(Spring { place: east, glaze: :madder, measure: 33 })
  run_to_end(edit mosaic)
  first = copy mosaic

  mosaic.sweep()
  expect mosaic.floor.poured == 0
  run_to_end(edit mosaic)
  expect mosaic == first
}

test "however it was poured since the floor last changed, starting over ends with the same tiles" (
  earlier: List<Move>,
  pouring: List<Pouring>,
  false_starts: List<u8>,
) {
  var mosaic = Mosaic(small)
  play(edit mosaic, earlier + [:start_over])
  play(edit mosaic, pouring)
  run_to_end(edit mosaic)
  first = copy mosaic

  for beats in false_starts { play(edit mosaic, [:start_over, :run(beats)]) }
  play(edit mosaic, [:start_over, :finish])
  expect mosaic.springs == first.springs
  expect mosaic.floor == first.floor
}

test "aiming before the first grain never keeps Start over from growing the same tiles" (
  patience: Brief,
  is_falling: Bool,
  earlier: List<Move>,
  layout: List<(Patch, Side, Patch, Order)>,
  pouring: List<Pouring>,
) {
  var mosaic = Mosaic(small, patience: patience)
  if is_falling { play(edit mosaic, falling_everywhere) }
  play(edit mosaic, earlier + [:start_over, :spring(:west, :jade, 30)])
  for (aimed, side, painted, order) in layout {
    play(edit mosaic, [:aim(aimed, side), :paint(painted, order)])
  }

  play(edit mosaic, pouring)
  run_to_end(edit mosaic)
  first = copy mosaic
  play(edit mosaic, [:start_over, :finish])
  expect mosaic.floor == first.floor and mosaic.springs == first.springs
}

test "after Start over each arrow begins as it was last aimed, even one that was still waiting" {
  var mosaic = Mosaic(small)
  mosaic.place_spring(Spring { place: west, glaze: :jade, measure: 2 })
  run_to_end(edit mosaic)
  for side in [Side.south, :west] { mosaic.aim([west], side) }
  expect mosaic.floor.turnstiles[4 * 13 + 2].arrow() == :east

  mosaic.sweep()
  expect mosaic.floor.turnstiles[4 * 13 + 2].arrow() == :west
  run_to_end(edit mosaic)
  expect mosaic.floor.seats.grains[3 * 13 + 2] == :jade
}

// ## Stirs, which are strokes that change nothing

// Each of these leaves the falling floor below as it was.
const stirs: List<Move> = [
  :wall(:column(9)), :paint(:column(2), :falling), :aim(:column(11), :north), :erase(:column(11)),
]

type Stir = Size where it < stirs.size

test "a floor that got stuck regrows the same tiles, even if stirs kept it going" (
  patience: Brief,
  moves: List<(Pouring, Stir?)>,
) {
  var mosaic = Mosaic(small, patience: patience)
  for x in 1..9 { mosaic.paint(column(x), :falling) }
  mosaic.build_walls(column(9))
  mosaic.place_spring(Spring { place: west, glaze: :jade, measure: 99 })
  run_to_end(edit mosaic)
  for (move, stir) in moves {
    // The eraser would take this spring away, which is a change.
    if move is :spring(:at(11, _), _, _) | :late_spring(:at(11, _), _, _, _) { continue }
    play(edit mosaic, [move])
    if stir is some(k) {
      play(edit mosaic, [stirs[k]])
      expect not mosaic.is_stuck()
    }
  }

  run_to_end(edit mosaic)
  first = copy mosaic
  play(edit mosaic, [:start_over, :finish])
  expect ledger(mosaic) == ledger(first) and tally(mosaic) == tally(first)
  expect mosaic.floor == with_no_aim_waiting(first.floor)
}

// After Start over each arrow begins at its aim, so none is said to be waiting for it.
fn with_no_aim_waiting(floor: Floor) -> Floor {
  tiles = floor.tiles().map(tile => {
    parts = Parts { ..tile.turnstile.parts(), is_aim_waiting: false }
    Tile { ..tile, turnstile: Turnstile.restored(parts) }
  })

  Floor.restored(floor.grid(), tiles, floor.travelers, floor.poured)
}

test "an aim that only changes what a card says is a stir too" {
  var mosaic = Mosaic(small, patience: 5)
  mosaic.build_walls(column(9))
  mosaic.place_spring(Spring { place: east, glaze: :madder, measure: 2 })
  for x in 1..9 { mosaic.paint(column(x), :falling) }
  mosaic.place_spring(Spring { place: west, glaze: :jade, measure: 99 })
  run_to_end(edit mosaic)
  expect mosaic.is_stuck()

  mosaic.aim([east], :north)
  expect mosaic.floor.turnstiles[4 * 13 + 10].is_aim_waiting
  run_to_end(edit mosaic)
  first = copy mosaic
  mosaic.sweep()
  run_to_end(edit mosaic)
  expect mosaic.beats == first.beats and mosaic.floor == with_no_aim_waiting(first.floor)
}

// ## Against the collector

// Each round ends with Start over.
fn regrow_on_both(rounds: [List<Move>], patience: Patience = 100_000) {
  moves = rounds.flat_map(round => round + [:start_over]) + [:finish]
  play_on_both(small, moves, patience: patience)
}

test "whatever is done before or while it regrows, it pours as a collector would from her notes" (
  rounds: List<List<Move>>,
) {
  regrow_on_both(rounds)
}

const falling_pour = falling_everywhere + [:spring(:west, :jade, 30), :finish, :top_up(30)]

test "it gets stuck just when the collector's floor does, whatever is done as it regrows" (
  patience: Brief,
  rounds: List<List<Move>>,
) {
  regrow_on_both([falling_pour] + rounds, patience: patience)
}

test "a step counts as one of another order if its tile took up new paint earlier in that beat" {
  regrow_on_both(
    [
      falling_pour,
      [:paint(:column(2), :counterclockwise)],
      [
        :finish, :wall(:column(3)), :erase(:tile(:corner)), :spring(:corner, :jade, 20),
        :wall(:tile(:center)), :finish, :paint(:column(4), :clockwise), :finish,
      ],
    ],
    patience: 5,
  )
}
