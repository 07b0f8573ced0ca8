// The arrow on a tile, and the orders in which it can turn.
import ./grid { Side }

// An ordinary order serves each side once in a round. The others have favorites, so they stretch a
// mosaic or make it drip.
pub table Order    | turns_in_round: Int | is_ordinary: Bool {
  clockwise        | 4                   | true
  counterclockwise | 4                   | true
  zigzag           | 4                   | true
  shuttle          | 4                   | true
  wide             | 6                   | false
  tall             | 6                   | false
  falling          | 9                   | false
}

// How many turns of a round have been taken.
pub type Turn = u8 where it < 9

// Where the arrow points after so many turns. Every round begins and ends with it pointing north.
pub table arrow_after(order: Order, turn: Turn) -> Side {
  :clockwise        | 1           => :east
  :clockwise        | 2           => :south
  :clockwise        | 3           => :west
  :counterclockwise | 1           => :west
  :counterclockwise | 2           => :south
  :counterclockwise | 3           => :east
  :zigzag           | 1           => :south
  :zigzag           | 2           => :east
  :zigzag           | 3           => :west
  :shuttle          | 1           => :east
  :shuttle          | 2           => :west
  :shuttle          | 3           => :south
  :wide             | 1 or 4      => :east
  :wide             | 2 or 5      => :west
  :wide             | 3           => :south
  :tall             | 1 or 4      => :south
  :tall             | 2           => :east
  :tall             | 5           => :west
  :falling          | 1 or 5      => :east
  :falling          | 2 or 6 or 7 => :south
  :falling          | 3 or 8      => :west
  _                 | _           => :north
}

// The sides that a round serves, from first to last.
pub fn Order.round(self) -> List<Side> {
  List.filled_by(@turns_in_round, turn => arrow_after(self, u8((turn + 1) % @turns_in_round)))
}

// A turnstile that's painted in the middle of a round finishes that round in its old `order`, and
// only then takes up the `painted` one. Otherwise a side could be served twice, or be skipped.
pub type Turnstile {
  pub readonly order: Order = :clockwise,
  pub readonly painted: Order = :clockwise,
  turn: Turn = 0,
  counts: [Int; 4] = [0; 4],
}
  // On an ordinary tile, the counts sent through the four sides never differ by more than one.
  claim if @order.is_ordinary {
    every a: Side {
      every b: Side { @counts[Int(a)] - @counts[Int(b)] <= 1 }
    }
  }
  // The sides that are ahead are exactly those that this round has served.
  claim if @order.is_ordinary {
    every side: Side {
      @counts[Int(side)] == @counts[0] + Int(is_served(side, @order, @turn))
    }
  }
  claim @turn < @order.turns_in_round

spec fn is_served(side: Side, order: Order, turn: Turn) -> Bool {
  (turn >= 1 and arrow_after(order, 1) == side)
    or (turn >= 2 and arrow_after(order, 2) == side)
    or (turn >= 3 and arrow_after(order, 3) == side)
}

pub fn Turnstile.new(order: Order = :clockwise) -> Turnstile { Turnstile { order, painted: order } }

pub fn Turnstile.arrow(self) -> Side { arrow_after(@order, @turn) }

// How many grains have left through this side.
pub fn Turnstile.sent(self, side: Side) -> Int { @counts[Int(side)] }

// Turns the arrow, and returns the side that it now points to, which is where the grain goes.
pub inline fn Turnstile.pass(edit self) -> Side {
  claim result == @arrow()

  // The grain is counted once, at the side that it leaves by.
  claim if old @order.is_ordinary or @order == old @order {
    every side: Side { @sent(side) == old @sent(side) + Int(side == result) }
  }

  @turn = if @turn + 1 < @order.turns_in_round { @turn + 1 } else { 0 }
  side = arrow_after(@order, @turn)
  @counts[Int(side)] += 1
  if @turn == 0 and @painted != @order { take_up(edit @order, edit @counts, @painted) }
  side
}

pub fn Turnstile.paint(edit self, order: Order) {
  claim @painted == order and @arrow() == old @arrow()

  // Painting an ordinary tile can't hide an uneven count by wiping it.
  claim if old @order.is_ordinary {
    every side: Side { @sent(side) == old @sent(side) }
  }

  @painted = order
  if @turn == 0 and @painted != @order { take_up(edit @order, edit @counts, @painted) }
}

// An order with favorites leaves uneven counts behind it, so its successor counts from zero.
fn take_up(edit order: Order, edit counts: [Int; 4], successor: Order) {
  if not order.is_ordinary { counts = [0; 4] }
  order = successor
}
