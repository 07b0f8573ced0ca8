fn next_sides(edit turnstile: Turnstile, count: Size) -> Text {
  var letters = ""
  for _ in 0..count { letters.add(turnstile.pass().name[..1]) }
  letters
}

test "each order repeats its own round" {
  rounds = ["eswn", "wsen", "sewn", "ewsn", "ewsewn", "senswn", "eswnesswn"]
  for k, order in Order.all {
    var turnstile = Turnstile(order)
    expect turnstile.arrow() == :north
    expect next_sides(edit turnstile, 3 * rounds[k].size) == rounds[k].repeat(3)
  }
}

test "a turnstile finishes its round before it takes up a new order" {
  var turnstile = Turnstile(:clockwise)
  expect next_sides(edit turnstile, 1) == "e"
  turnstile.paint(:counterclockwise)
  expect next_sides(edit turnstile, 7) == "swnwsen"
}

test "a tile that becomes ordinary again counts from zero" {
  var turnstile = Turnstile(:wide)
  _ = next_sides(edit turnstile, 60)
  expect Side.all.map(side => turnstile.sent(side)) == [10, 20, 10, 20]

  turnstile.paint(:clockwise)
  _ = next_sides(edit turnstile, 6)
  expect Side.all.map(side => turnstile.sent(side)) == [1, 2, 2, 1]
}

test "repainting among ordinary orders never lets a side get two ahead" (plan: List<(Order, u8)>) {
  var turnstile = Turnstile(), seen = [0; 4]
  for (order, grains) in plan {
    if order.is_ordinary { turnstile.paint(order) }
    for _ in 0..grains {
      seen[Int(turnstile.pass())] += 1
      expect (seen.max() else 0) - (seen.min() else 0) <= 1
    }
  }
}

test "an ordinary turnstile is restored only with the counts that its turn would leave" {
  order = each(Order.clockwise, Order.counterclockwise, Order.zigzag, Order.shuttle)
  var turnstile = Turnstile(order)
  _ = next_sides(edit turnstile, each(8..12))
  expect Turnstile.restored(order, order, turnstile.turn, turnstile.counts) == turnstile

  var counts = copy turnstile.counts
  counts[each(0..4)] += each(-2, -1, 1, 2)
  expect Turnstile.restored(order, order, turnstile.turn, counts) fails :uneven_counts
}

test "a turnstile isn't restored past the end of its round, or behind with its paint" {
  expect Turnstile.restored(:falling, :wide, 8, [9, 0, 5, 1]) succeeds
  expect Turnstile.restored(:falling, :wide, each(0, 9), [9, 0, 5, 1]) fails :uneven_counts
}
