// A Mosaic beside the plain model, with the same things done to both.
import random
import ./collector { play_on_both }
import ./glaze { Glaze }
import ./grid { Grid, Place, Side }
import ./mosaic { Mosaic, Spring }
import ./moves { Move, Patch, block }
import ./plain { PlainMosaic, expect_alike }
import ./turnstile { Order }

// This floor is so small that walls, paint, springs and grains are always in one another's way.
const cramped = Grid { width: 8, height: 6 }

test "whatever is done, every tile, grain and spring is as the plain model has it" (
  moves: List<Move>,
) {
  play_on_both(cramped, moves + [:run(30), :run(30)])
}

// Generated lists are mostly short, and seldom catch a grain in the middle of its journey. These
// sessions are long, and meddle every few beats.
test "in a long and busy session, every tile, grain and spring is as the plain model has it" (
  seed: u32,
) {
  var dice = random.new(seed), moves = List<Move>()
  is_aiming = each(false, true)
  for _ in 0..30 {
    (glaze, measure) = (Glaze.all[dice.below(6)], dice.below(8))
    opens_at = dice.below(2) * dice.below(24)
    moves.push(:late_spring(:at(1 + dice.below(6), 1 + dice.below(4)), glaze, measure, opens_at))

    (x, y) = (dice.below(8), dice.below(6))
    (width, height) = (1 + dice.below(4), 1 + dice.below(4))
    patch = Patch.block(x, y, width, height)
    moves.push(match dice.below(7) {
      0 => :top_up(dice.below(4))
      1 => :wall(patch)
      2 => :erase(patch)
      3 | 4 => {
        // A wall that comes straight down again holds up the grains that it catches.
        moves.extend([:wall(patch), :run(1)])
        :erase(patch)
      }
      else => :paint(patch, Order.all[dice.below(7)])
    })

    if is_aiming {
      moves.push(:aim(:block(dice.below(6), y, width, height), Side.all[dice.below(4)]))
    }

    moves.push(:run(u8(dice.below(8))))
  }

  play_on_both(cramped, moves)
  play_on_both(cramped, [Move.paint(:block(1, 1, 6, 4), :falling)] + moves, patience: 3)
}

// Those floors are too small for a crowd to gather.
test "in a crowded shaft, the springs hold back just as the plain model's do" {
  set_time_limit(120s)
  (grid, long_journey) = (Grid { width: 5, height: 60 }, each(0, 200, 100_000))
  var mosaic = Mosaic(grid, long_journey: long_journey)
  var plain = PlainMosaic(grid, long_journey: long_journey)
  mosaic.paint(block(1, 2, 3, 57), :falling)
  plain.paint(block(1, 2, 3, 57), :falling)
  for y in [55, 50] {
    mosaic.place_spring(Spring { place: Place { x: 2, y }, glaze: :jade, measure: 1000 })
    plain.place_spring(Spring { place: Place { x: 2, y }, glaze: :jade, measure: 1000 })
  }

  for _ in 0..1000 {
    mosaic.beat()
    plain.beat()
  }

  expect_alike(mosaic, plain)
  expect mosaic.floor.travelers.size >= 48
  expect (mosaic.floor.travelers.size > 48) == (long_journey < 1000)
}
