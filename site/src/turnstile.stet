// The arrow on a tile, and the orders in which it can turn.
import ./breach { Breach }
import ./grid { Side }

// `round` is where the arrow points, turn by turn, from the north and back to it. An ordinary order
// serves each side once in a round. The others have favorites, so they stretch a mosaic or make it
// fall.
pub table Order    | is_ordinary: Bool | round: [Side] {
  clockwise        | true              | [:north, :east, :south, :west]
  counterclockwise | true              | [:north, :west, :south, :east]
  zigzag           | true              | [:north, :south, :east, :west]
  shuttle          | true              | [:north, :east, :west, :south]
  wide             | false             | [:north, :east, :west, :south, :east, :west]
  tall             | false             | [:north, :south, :east, :north, :south, :west]
  falling          | false             | [:north, :east, :south, :west, :north, :east, :south, :south, :west]
}

// For each order, the first place in its round of north, east, south and west. A search for them,
// though it would seldom be reached, slows every grain's step.
const first_turns: [[u8; 4]; 7] = [
  [0, 1, 2, 3],
  [0, 3, 2, 1],
  [0, 2, 1, 3],
  [0, 1, 3, 2],
  [0, 1, 3, 2],
  [0, 2, 1, 5],
  [0, 1, 2, 3],
]

fn Order.turn_toward(self, side: Side) -> u8 {
  claim result < @round.size and @round[result] == side and not @round[..result].has(side)

  first_turns[Int(self)][Int(side)]
}

// `turn` is the arrow's place in the order's `round`, and `start` is where it was when this round
// began. A turnstile that's painted in the middle of a round finishes that round in its old
// `order`, and only then takes up the `painted` one. Otherwise a side could be served twice, or be
// skipped. For the same reason, an ordinary one may have to wait before it takes its `aim`.
pub type Turnstile {
  pub readonly order: Order,
  pub readonly painted: Order,
  pub readonly aim: Side,
  pub readonly is_aim_waiting: Bool,
  pub readonly start: u8,
  pub readonly turn: u8,
  pub readonly counts: [Int; 4],
}
  // On an ordinary tile, the counts sent through the four sides never differ by more than one.
  claim if @order.is_ordinary {
    every a: Side {
      every b: Side { @counts[Int(a)] - @counts[Int(b)] <= 1 }
    }
  }
  claim @turn < @order.round.size and @start < @order.round.size
  // The sides that are ahead are exactly those that this round has served.
  claim if @order.is_ordinary {
    every notch in 0..4 {
      @counts[Int(@order.round[notch])]
        == @counts[Int(@order.round[@start])] + Int(is_served(notch, @start, @turn))
    }
  }
  // Between rounds, it has always taken up its paint and its aim.
  claim if @turn == @start { @order == @painted and not @is_aim_waiting }
  claim if @is_aim_waiting { @order.is_ordinary }

spec fn is_served(notch: Int, start: u8, turn: u8) -> Bool {
  if start <= turn { start < notch <= turn } else { start < notch or notch <= turn }
}

pub fn Turnstile.new(order: Order = :clockwise, aim: Side = :north) -> Turnstile {
  begin_round(order, order, aim, aim, [0; 4])
}

pub fn Turnstile.arrow(self) -> Side { @order.round[@turn] }

// How many grains have left through this side.
pub fn Turnstile.sent(self, side: Side) -> Int { @counts[Int(side)] }

// How many more grains it will pass before its round is over.
pub fn Turnstile.left_in_round(self) -> Int {
  Int(@start) - @turn + (if @turn < @start { 0 } else { @order.round.size })
}

// The side that's one notch on from the arrow.
pub spec fn Turnstile.next_side(self) -> Side { @order.round[(@turn + 1) % @order.round.size] }

// Turns the arrow, and returns the side that it has turned to, which is where the grain goes.
pub inline fn Turnstile.pass(edit self) -> Side {
  claim result == old @next_side() and @is_one_notch_past(old self)

  // The grain is counted once, at the side that it leaves by.
  claim if old @order.is_ordinary or @order == old @order {
    every side: Side { @sent(side) == old @sent(side) + Int(side == result) }
  }

  next = Int(@turn) + 1
  @turn = if next < @order.round.size { u8(next) } else { 0 }
  side = @order.round[@turn]
  @counts[Int(side)] += 1
  if (@painted != @order or @is_aim_waiting) and @turn == @start {
    self = begin_round(@order, @painted, if @is_aim_waiting { @aim } else { side }, @aim, @counts)
  }

  side
}

// It has turned one notch in its order, and keeps that order until the round is over. Only then
// does it swing to an aim that was waiting.
pub spec fn Turnstile.is_one_notch_past(self, earlier: Turnstile) -> Bool {
  next = (earlier.turn + 1) % earlier.order.round.size
  (@painted, @aim) == (earlier.painted, earlier.aim)
    and if next == earlier.start {
      @turn == @start
        and @arrow() == if earlier.is_aim_waiting { earlier.aim } else { earlier.next_side() }
        and if @order == earlier.order and not earlier.is_aim_waiting {
          @turn == next
        } else {
          @is_at_first_place()
        }
    } else {
      @turn == next
        and (@order, @start, @is_aim_waiting)
          == (earlier.order, earlier.start, earlier.is_aim_waiting)
    }
}

// Of the places in its order that have the arrow's side, it's at the first.
spec fn Turnstile.is_at_first_place(self) -> Bool { not @order.round[..@turn].has(@arrow()) }

pub fn Turnstile.paint(edit self, order: Order) {
  claim @painted == order and @arrow() == old @arrow()
  claim @aim == old @aim and @is_aim_waiting == old @is_aim_waiting
  claim if old @turn == old @start and order != old @order {
    @turn == @start and @is_at_first_place()
  } else {
    (@order, @start, @turn) == (old @order, old @start, old @turn)
  }

  // Painting an ordinary tile can't hide an uneven count by wiping it.
  claim if old @order.is_ordinary {
    every side: Side { @sent(side) == old @sent(side) }
  }

  // Before its first grain, it makes no difference whether it's painted or aimed first.
  claim if old self == Turnstile(old @painted, aim: old @aim) {
    self == Turnstile(order, aim: @aim)
  }

  if order != @order and @turn == @start {
    self = begin_round(@order, order, @arrow(), @aim, @counts)
  } else {
    @painted = order
  }
}

pub fn Turnstile.set_aim(edit self, side: Side) {
  claim @is_aimed_from(old self, side)

  // No arrow is left pointing elsewhere without being said to wait.
  claim @is_aim_waiting == (@arrow() != side)

  // Before its first grain, it's just as a sweep would leave it.
  claim if old self == Turnstile(old @painted, aim: old @aim) {
    self == Turnstile(@painted, aim: side)
  }

  turn = @order.turn_toward(side)
  if @order.is_ordinary and @turn != @start {
    (@aim, @is_aim_waiting) = (side, turn != @turn)
  } else if @turn == @start or turn == @start {
    self = begin_round(@order, @painted, side, side, @counts)
  } else {
    (@aim, @turn) = (side, turn)
  }
}

// Whether aiming it that way would give it another aim, or make it turn otherwise, now or later. To
// wait for the side on which its round ends anyway changes only what its card says.
pub fn Turnstile.is_redirected_by(self, side: Side) -> Bool {
  var aimed = copy self
  aimed.set_aim(side)
  (aimed.aim, aimed.order, aimed.turn, aimed.arrow_after_round())
    != (@aim, @order, @turn, @arrow_after_round())
}

fn Turnstile.arrow_after_round(self) -> Side {
  if @is_aim_waiting { @aim } else { @order.round[@start] }
}

// It points that way at once, from the first such place in its order, unless it's an ordinary tile
// whose counts aren't level. Then it does so as its round ends. Its paint stays, and aiming can't
// hide an uneven count by wiping it.
pub spec fn Turnstile.is_aimed_from(self, earlier: Turnstile, side: Side) -> Bool {
  is_level = every a: Side { earlier.sent(a) == earlier.sent(:north) }
  has_same_counts = every a: Side { @sent(a) == earlier.sent(a) }
  (@aim, @painted) == (side, earlier.painted)
    and (has_same_counts or (not earlier.order.is_ordinary and @order != earlier.order))
    and if earlier.order.is_ordinary and not is_level {
      (@order, @start, @turn) == (earlier.order, earlier.start, earlier.turn)
        and @is_aim_waiting == (side != @arrow())
    } else {
      @arrow() == side
        and @is_at_first_place()
        and not @is_aim_waiting
        and (@turn == @start
          or (earlier.turn != earlier.start and (@order, @start) == (earlier.order, earlier.start)))
    }
}

// A turnstile between two rounds. An order with favorites leaves uneven counts behind it, so its
// successor counts from zero.
fn begin_round(
  earlier: Order,
  order: Order,
  arrow: Side,
  aim: Side,
  counts: [Int; 4],
) -> Turnstile {
  proved require not earlier.is_ordinary or every count in counts { count == counts[0] }

  start = order.turn_toward(arrow)
  Turnstile {
    order,
    painted: order,
    aim,
    is_aim_waiting: false,
    start,
    turn: start,
    counts: if earlier.is_ordinary or order == earlier { counts } else { [0; 4] },
  }
}

// ## Taking it apart, and putting it together

// A Turnstile's fields, without its rules.
pub data Parts {
  order: Order,
  painted: Order,
  aim: Side,
  is_aim_waiting: Bool,
  start: u8,
  turn: u8,
  counts: [Int; 4],
}

pub fn Turnstile.parts(self) -> Parts {
  claim (result.order, result.painted, result.turn, result.counts)
    == (@order, @painted, @turn, @counts)
  claim (result.aim, result.is_aim_waiting, result.start) == (@aim, @is_aim_waiting, @start)

  Turnstile { order, painted, aim, is_aim_waiting, start, turn, counts } = self
  Parts { order, painted, aim, is_aim_waiting, start, turn, counts }
}

// The parts may have come from anywhere.
pub fn Turnstile.restored(parts: Parts) -> Turnstile fails Breach {
  claim if succeeds { result.parts() == parts }
  claim if fails {
    every turnstile: Turnstile { turnstile.parts() != parts }
  }

  Parts { order, painted, aim, is_aim_waiting, start, turn, counts } = parts
  if turn >= order.round.size or start >= order.round.size { fail :uneven_counts }
  if turn == start and order != painted { fail :uneven_counts }
  if is_aim_waiting and (turn == start or not order.is_ordinary) { fail :uneven_counts }
  if order.is_ordinary {
    // A round ends on the side where it began, so that has had one grain from each whole round.
    for k in 1..4 {
      lead = i128(counts[Int(order.round[(start + k) % 4])]) - counts[Int(order.round[start])]
      if lead != Int(k <= (turn + 4 - start) % 4) { fail :uneven_counts }
    }
  }

  Turnstile { order, painted, aim, is_aim_waiting, start, turn, counts }
}

// What's refused is only what no turnstile could hold.
pub proof fn every_turnstile_is_restored(turnstile: Turnstile) {
  claim Turnstile.restored(turnstile.parts()) == turnstile
}
