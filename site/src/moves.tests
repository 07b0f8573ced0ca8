// The things that a test can do to a Mosaic, as values that can be generated.
import ./glaze { Glaze }
import ./grid { Grid, Place, Side }
import ./mosaic { Flow, Mosaic, Spring }
import ./turnstile { Order }

// ## Where

pub const small = Grid { width: 13, height: 9 }
pub const west = Place { x: 2, y: 4 }
pub const east = Place { x: 10, y: 4 }

// Some of these are on the small floor's rim, or off it.
pub type Column = Int where -1 <= it <= 13
pub type Row = Int where -1 <= it <= 9
pub type Span = Int where 1 <= it <= 6

// Most springs go on the same few tiles, so that they're often replaced, erased and walled over.
pub type Spot = west | center | corner | east | at(Column, Row)

pub fn Spot.place(self) -> Place {
  match self {
    :west => west
    :center => Place { x: 6, y: 4 }
    :corner => Place { x: 6, y: 1 }
    :east => east
    :at(x, y) => Place { x, y }
  }
}

pub type Patch = column(Column) | tile(Spot) | block(Column, Row, width: Span, height: Span)

pub fn Patch.places(self) -> List<Place> {
  match self {
    :column(x) => column(x)
    :tile(spot) => [spot.place()]
    :block(x, y, width, height) => block(x, y, width, height)
  }
}

pub fn column(x: Column) -> List<Place> { block(x, 0, 1, small.height) }

pub fn block(x: Int, y: Int, width: Size, height: Size) -> List<Place> {
  List.filled_by(width * height, k => Place { x: x + k % width, y: y + k / width })
}

// ## What

pub type Few = Size where it <= 30

pub type Move =
  | spring(Spot, Glaze, measure: Few)
  | late_spring(Spot, Glaze, measure: Few, opens_at: Few)
  | top_up(Few)
  | run(beats: u8)
  | finish
  | start_over
  | wall(Patch)
  | erase(Patch)
  | paint(Patch, Order)
  | aim(Patch, Side)

// A move that leaves the walls, paint and aims alone.
pub type Pouring = Move where it is not :wall(_) | :erase(_) | :paint(_, _) | :aim(_, _)

// A patience so short that a small floor can get stuck.
pub type Brief = Size where 3 <= it <= 12

pub const falling_everywhere = List.filled_by(13, x => Move.paint(:column(x), :falling))

pub fn play(edit mosaic: Mosaic, moves: [Move]) {
  for move in moves {
    match move {
      :spring(spot, glaze, measure) =>
        mosaic.place_spring(Spring { place: spot.place(), glaze, measure })
      :late_spring(spot, glaze, measure, opens_at) =>
        mosaic.place_spring(Spring { place: spot.place(), glaze, measure, opens_at })
      :top_up(grains) => mosaic.top_up(grains)
      :run(beats) => for _ in 0..beats { mosaic.beat() }
      :finish => run_to_end(edit mosaic)
      :start_over => mosaic.sweep()
      :wall(patch) => mosaic.build_walls(patch.places())
      :erase(patch) => mosaic.erase(patch.places())
      :paint(patch, order) => mosaic.paint(patch.places(), order)
      :aim(patch, side) => mosaic.aim(patch.places(), side)
    }
  }
}

pub fn run_to_end(edit mosaic: Mosaic) {
  while not mosaic.has_stopped() { mosaic.beat() }
}

// ## What came of it

// What each spring has poured, and what's said of it.
pub fn tally(mosaic: Mosaic) -> List<(Size, Flow)> {
  mosaic.springs.map(spring => (spring.poured, mosaic.flow_of(spring)))
}

// Poured, settled and traveling.
pub fn ledger(mosaic: Mosaic) -> (Size, Size, Size) {
  (mosaic.floor.poured, mosaic.floor.seats.settled, mosaic.floor.travelers.size)
}
