// The arrow on a tile, and the orders in which it can turn.
import ./breach { Breach }
import ./grid { Side }

// `round` is where the arrow points, turn by turn, from the north and back to it. An ordinary order
// serves each side once in a round. The others have favorites, so they stretch a mosaic or make it
// fall.
pub table Order    | is_ordinary: Bool | round: [Side] {
  clockwise        | true              | [:north, :east, :south, :west]
  counterclockwise | true              | [:north, :west, :south, :east]
  zigzag           | true              | [:north, :south, :east, :west]
  shuttle          | true              | [:north, :east, :west, :south]
  wide             | false             | [:north, :east, :west, :south, :east, :west]
  tall             | false             | [:north, :south, :east, :north, :south, :west]
  falling          | false             | [:north, :east, :south, :west, :north, :east, :south, :south, :west]
}

// A turnstile that's painted in the middle of a round finishes that round in its old `order`, and
// only then takes up the `painted` one. Otherwise a side could be served twice, or be skipped.
pub type Turnstile {
  pub readonly order: Order = :clockwise,
  pub readonly painted: Order = :clockwise,
  pub readonly turn: u8 = 0,
  pub readonly counts: [Int; 4] = [0; 4],
}
  // On an ordinary tile, the counts sent through the four sides never differ by more than one.
  claim if @order.is_ordinary {
    every a: Side {
      every b: Side { @counts[Int(a)] - @counts[Int(b)] <= 1 }
    }
  }
  // The sides that are ahead are exactly those that this round has served.
  claim if @order.is_ordinary {
    every side: Side {
      @counts[Int(side)] == @counts[0] + Int(is_served(side, @order, @turn))
    }
  }
  claim @turn < @order.round.size
  // Between rounds, it has always taken up its paint.
  claim if @turn == 0 { @order == @painted }

spec fn is_served(side: Side, order: Order, turn: u8) -> Bool {
  (turn >= 1 and order.round[1] == side)
    or (turn >= 2 and order.round[2] == side)
    or (turn >= 3 and order.round[3] == side)
}

pub fn Turnstile.new(order: Order = :clockwise) -> Turnstile { Turnstile { order, painted: order } }

pub fn Turnstile.restored(order: Order, painted: Order, turn: u8, counts: [Int; 4]) -> Turnstile
    fails Breach {
  claim if succeeds {
    (result.order, result.painted, result.turn, result.counts) == (order, painted, turn, counts)
  }

  if turn >= order.round.size or (turn == 0 and order != painted) { fail :uneven_counts }
  if order.is_ordinary {
    // North is the last side of a round, so it has had just one grain from each whole round.
    for notch in 1..4 {
      lead = i128(counts[Int(order.round[notch])]) - counts[0]
      if lead != Int(notch <= turn) { fail :uneven_counts }
    }
  }

  Turnstile { order, painted, turn, counts }
}

pub fn Turnstile.arrow(self) -> Side { @order.round[@turn] }

// How many grains have left through this side.
pub fn Turnstile.sent(self, side: Side) -> Int { @counts[Int(side)] }

// Turns the arrow, and returns the side that it now points to, which is where the grain goes.
pub inline fn Turnstile.pass(edit self) -> Side {
  claim result == @arrow() and @is_one_notch_past(old self)

  // The grain is counted once, at the side that it leaves by.
  claim if old @order.is_ordinary or @order == old @order {
    every side: Side { @sent(side) == old @sent(side) + Int(side == result) }
  }

  @turn = if @turn + 1 < @order.round.size { @turn + 1 } else { 0 }
  side = @order.round[@turn]
  @counts[Int(side)] += 1
  if @painted != @order and @turn == 0 { take_up(edit @order, edit @counts, @painted) }
  side
}

// It has turned one notch in its order, and keeps that order until the round is over.
pub spec fn Turnstile.is_one_notch_past(self, earlier: Turnstile) -> Bool {
  @turn == (earlier.turn + 1) % earlier.order.round.size
    and @arrow() == earlier.order.round[@turn]
    and @painted == earlier.painted
    and (@turn == 0 or @order == earlier.order)
}

pub fn Turnstile.paint(edit self, order: Order) {
  claim @painted == order and @arrow() == old @arrow() and @turn == old @turn
  claim if @turn != 0 { @order == old @order }

  // Painting an ordinary tile can't hide an uneven count by wiping it.
  claim if old @order.is_ordinary {
    every side: Side { @sent(side) == old @sent(side) }
  }

  @painted = order
  if @painted != @order and @turn == 0 { take_up(edit @order, edit @counts, @painted) }
}

// An order with favorites leaves uneven counts behind it, so its successor counts from zero.
fn take_up(edit order: Order, edit counts: [Int; 4], successor: Order) {
  if not order.is_ordinary { counts = [0; 4] }
  order = successor
}

// What's refused is only what no turnstile could hold.
pub proof fn every_turnstile_is_restored(turnstile: Turnstile) {
  claim Turnstile.restored(turnstile.order, turnstile.painted, turnstile.turn, turnstile.counts)
    == turnstile
}
