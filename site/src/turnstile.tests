fn next_sides(edit turnstile: Turnstile, count: Size) -> Text {
  var letters = ""
  for _ in 0..count { letters.add(turnstile.pass().name[..1]) }
  letters
}

test "each order repeats its own round" {
  rounds = ["eswn", "wsen", "sewn", "ewsn", "ewsewn", "senswn", "eswnesswn"]
  for k, order in Order.all {
    var turnstile = Turnstile(order)
    expect turnstile.arrow() == :north
    expect next_sides(edit turnstile, 3 * rounds[k].size) == rounds[k].repeat(3)
  }
}

test "a turnstile finishes its round before it takes up a new order" {
  var turnstile = Turnstile(:clockwise)
  expect next_sides(edit turnstile, 1) == "e"
  turnstile.paint(:counterclockwise)
  expect next_sides(edit turnstile, 7) == "swnwsen"
}

test "a tile that becomes ordinary again counts from zero" {
  var turnstile = Turnstile(:wide)
  _ = next_sides(edit turnstile, 60)
  expect Side.all.map(side => turnstile.sent(side)) == [10, 20, 10, 20]

  turnstile.paint(:clockwise)
  _ = next_sides(edit turnstile, 6)
  expect Side.all.map(side => turnstile.sent(side)) == [1, 2, 2, 1]
}

test "repainting among ordinary orders never lets a side get two ahead" (plan: List<(Order, u8)>) {
  var turnstile = Turnstile(), seen = [0; 4]
  for (order, grains) in plan {
    if order.is_ordinary { turnstile.paint(order) }
    for _ in 0..grains {
      seen[Int(turnstile.pass())] += 1
      expect (seen.max() else 0) - (seen.min() else 0) <= 1
    }
  }
}

// The parts of one that was never aimed.
fn unaimed(order: Order, turn: u8, counts: [Int; 4]) -> Parts {
  Parts { order, painted: order, aim: :north, is_aim_waiting: false, start: 0, turn, counts }
}

test "an ordinary turnstile is restored only with the counts that its turn would leave" {
  order = each(Order.clockwise, Order.counterclockwise, Order.zigzag, Order.shuttle)
  var turnstile = Turnstile(order)
  _ = next_sides(edit turnstile, each(8..12))
  expect Turnstile.restored(unaimed(order, turnstile.turn, turnstile.counts)) == turnstile

  var counts = copy turnstile.counts
  counts[each(0..4)] += each(-2, -1, 1, 2)
  expect Turnstile.restored(unaimed(order, turnstile.turn, counts)) fails :uneven_counts
}

test "a turnstile isn't restored past the end of its round, or behind with its paint" {
  parts = Parts { ..unaimed(:falling, 8, [9, 0, 5, 1]), painted: :wide }
  expect Turnstile.restored(parts) succeeds
  expect Turnstile.restored(Parts { ..parts, turn: each(0, 9) }) fails :uneven_counts
}

// ## Aiming

test "an aimed turnstile turns on in its own order, whether it's painted or aimed first" {
  (order, side, round) = each(
    (Order.clockwise, Side.east, "swne"),
    (Order.zigzag, Side.east, "wnse"),
    (Order.wide, Side.east, "wsewne"),
    (Order.falling, Side.south, "wnesswnes"),
    (Order.tall, Side.north, "senswn"),
  )

  var turnstile = Turnstile()
  if each(false, true) { turnstile.paint(order) }
  turnstile.set_aim(side)
  turnstile.paint(order)
  expect turnstile.arrow() == side and turnstile.counts == [0; 4]
  expect next_sides(edit turnstile, 2 * round.size) == round.repeat(2)
}

test "an ordinary turnstile takes its aim at once between rounds, and keeps its counts" {
  var turnstile = Turnstile()
  _ = next_sides(edit turnstile, 8)
  turnstile.set_aim(:west)
  expect turnstile.arrow() == :west and turnstile.counts == [2; 4]
  expect next_sides(edit turnstile, 5) == "neswn"
}

test "in mid-round it finishes the round first, unless it already points that way" {
  (side, sides) = each((Side.west, "swnnesw"), (Side.north, "swneswn"), (Side.east, "swneswn"))
  var turnstile = Turnstile()
  _ = turnstile.pass()
  turnstile.set_aim(:south)
  turnstile.set_aim(side)
  expect turnstile.arrow() == :east and turnstile.counts == [0, 1, 0, 0]
  expect next_sides(edit turnstile, 7) == sides
}

test "paint and an aim that are both waiting are taken up together" {
  var turnstile = Turnstile()
  _ = turnstile.pass()
  turnstile.set_aim(:south)
  turnstile.paint(:falling)
  expect next_sides(edit turnstile, 3) == "swn" and turnstile.arrow() == :south
  expect next_sides(edit turnstile, 9) == "wnesswnes"
}

test "a turnstile with favorites takes its aim in mid-round, and its paint when that round ends" {
  var turnstile = Turnstile(:wide)
  expect next_sides(edit turnstile, 4) == "ewse"
  turnstile.paint(:counterclockwise)
  turnstile.set_aim(:east)
  expect turnstile.arrow() == :east and turnstile.counts == [0, 2, 1, 1]
  expect next_sides(edit turnstile, 9) == "wsewnwsen"
}

test "an aim that it already has redirects it only if its arrow will now swing there" {
  var turnstile = Turnstile()
  _ = turnstile.pass()
  expect not turnstile.is_redirected_by(:north) and turnstile.is_redirected_by(:east)

  // It takes this aim without waiting, and then turns on from it.
  turnstile.set_aim(:east)
  expect not turnstile.is_redirected_by(:east)
  _ = turnstile.pass()
  expect turnstile.is_redirected_by(:east)
}

test "an aim that ends a round redirects it, even to the same turn of its new order" {
  var turnstile = Turnstile(:falling, aim: :west)
  _ = next_sides(edit turnstile, 7)
  turnstile.paint(:counterclockwise)
  expect turnstile.turn == 1 and turnstile.is_redirected_by(:west)
}

type Handful = Size where it <= 5

test "however it's aimed and repainted, an ordinary turnstile never lets a side get two ahead" (
  plan: List<(Order, Side, Handful)>,
) {
  var turnstile = Turnstile(), seen = [0; 4]
  for (order, side, grains) in plan {
    if order.is_ordinary { turnstile.paint(order) }
    turnstile.set_aim(side)
    for _ in 0..grains {
      seen[Int(turnstile.pass())] += 1
      expect (seen.max() else 0) - (seen.min() else 0) <= 1 and turnstile.counts == seen
    }
  }
}

test "a turnstile isn't restored with a round that its counts or its order rule out" {
  parts = Parts { ..unaimed(:clockwise, 2, [7, 7, 8, 7]), start: 1 }
  expect Turnstile.restored(parts) succeeds
  expect Turnstile.restored(Parts { ..parts, start: each(0, 2, 3, 4) }) fails :uneven_counts

  for cannot_wait in [unaimed(:clockwise, 0, [0; 4]), unaimed(:wide, 1, [0, 1, 0, 0])] {
    expect Turnstile.restored(Parts { ..cannot_wait, is_aim_waiting: true }) fails :uneven_counts
  }
}
