import ./grid { Side }

const small = Grid { width: 9, height: 9 }
const middle = 40

type Inner = Int where 1 <= it <= 7

fn places(spots: [(Inner, Inner)]) -> List<Place> { spots.map(((x, y)) => Place { x, y }) }

fn let_settle(edit floor: Floor) {
  while not floor.travelers.is_empty() { floor.beat() }
}

fn pour_singly(edit floor: Floor, tile: Size, glaze: Glaze, grains: Size) {
  for _ in 0..grains {
    expect floor.pour(tile, glaze)
    let_settle(edit floor)
  }
}

fn occupied(floor: Floor) -> List<Bool> { floor.seats.grains.map(grain => grain is not none) }

test "the first grains go round the spring clockwise, and the sixth is passed on twice" {
  var floor = Floor(small)
  for tile in [middle, middle + 1, middle + 9, middle - 1, middle - 9, middle + 2] {
    expect floor.seats.grains[tile] is none
    pour_singly(edit floor, middle, :jade, 1)
    expect floor.seats.grains[tile] == :jade
  }

  expect floor.turnstiles[middle].sent(:east) == 2 and floor.turnstiles[middle + 1].sent(:east) == 1
}

test "two thousand grains make a disc that's round to within two tiles" {
  grid = Grid { width: 61, height: 61 }
  var floor = Floor(grid)
  pour_singly(edit floor, 30 * 61 + 30, :jade, 2000)

  // A circle with an area of 2,000 has a radius of 25.2.
  for tile, is_occupied in occupied(floor) {
    place = grid.place_of(tile)
    distance = F64((place.x - 30).pow(2) + (place.y - 30).pow(2)).sqrt()
    expect if is_occupied { distance < 26.2 } else { distance > 24.2 }
  }
}

// The rules as plainly as they can be written, for one grain at a time on the small floor.
type Model { walls: Set<Place>, orders: Map<Place, Order>, passed: Map<Place, Int> = Map() }

fn Model.drop(edit self, start: Place) {
  var at = start
  while @passed.get(at) is some(count) {
    round = (@orders.get(at) else Order.clockwise).round
    side = round[(count + 1) % round.size]
    @passed[at] += 1
    next = Place { x: at.x + side.dx, y: at.y + side.dy }
    if 1 <= next.x <= 7 and 1 <= next.y <= 7 and not @walls.has(next) { at = next }
  }

  @passed[at] = 0
}

test "grains that travel together leave the same mosaic as a plain model's, which go singly" (
  walls: List<(Inner, Inner)>,
  regions: List<(Inner, Inner, Order)>,
  springs: List<(Inner, Inner)>,
) {
  var floor = Floor(small), model = Model { walls: Set.of(places(walls)), orders: Map() }
  floor.set_walls(places(walls), true)
  for (x, y, order) in regions {
    floor.paint([Place { x, y }], order)
    model.orders[Place { x, y }] = order
  }

  for place in places(springs) {
    for _ in 0..6 {
      if floor.pour(place.y * 9 + place.x, :jade) { model.drop(place) }
    }

    floor.beat()
  }

  let_settle(edit floor)
  for tile, turnstile in floor.turnstiles {
    passed = model.passed.get(small.place_of(tile))
    expect (floor.seats.grains[tile] is none) == (passed is none)
    expect Side.all.sum(side => turnstile.sent(side)) == (passed else 0)
  }
}

fn wall_down_column(x: Int) -> List<Place> { List.filled_by(9, y => Place { x, y }) }

test "an enclosure takes exactly as many grains as it has tiles, and more once it's opened" {
  var floor = Floor(small)
  floor.set_walls(wall_down_column(3), true)
  for _ in 0..30 { _ = floor.pour(10, :jade) }
  expect floor.poured == 14
  let_settle(edit floor)
  expect floor.seats.settled == 14 and not floor.pour(10, :jade)
  expect not floor.pour(12, :jade)  // This one is in the wall.

  floor.set_walls([Place { x: 3, y: 4 }], false)
  for _ in 0..60 { _ = floor.pour(10, :jade) }
  let_settle(edit floor)
  expect floor.seats.settled == 49 - 6
}

test "the rim can't be taken down" {
  var floor = Floor(small)
  floor.set_walls(wall_down_column(8), false)
  expect floor.seats.enclosures.walls == Floor(small).seats.enclosures.walls
}

test "a grain that's walled in waits, and settles once the wall is gone" {
  var floor = Floor(small)
  pour_singly(edit floor, middle, :jade, 1)
  expect floor.pour(middle, :madder)
  ring = places([(3, 4), (5, 4), (4, 3), (4, 5)])
  floor.set_walls(ring, true)
  for _ in 0..10 { floor.beat() }
  expect floor.travelers.size == 1 and floor.turnstiles[middle].arrow() == :north

  floor.set_walls(ring, false)
  let_settle(edit floor)
  expect floor.seats.grains[middle + 1] == :madder
}

test "a grain that waited under a wall still settles into the territory that it came out of" {
  var floor = Floor(small)
  pour_singly(edit floor, middle, :jade, 1)
  expect floor.pour(middle, :madder)
  floor.beat()
  expect floor.territories[middle] == :madder and floor.travelers[0].tile == middle + 1

  floor.set_walls(places([(5, 4)]), true)
  floor.beat()
  floor.set_walls(places([(5, 4)]), false)
  let_settle(edit floor)
  expect floor.territories[middle + 1] == :madder
}

test "a new glaze wins the middle of an old mosaic, though its grains settle at the edge" {
  var floor = Floor(small)
  pour_singly(edit floor, middle, :jade, 25)
  pour_singly(edit floor, middle, :madder, 5)
  won = List.filled_by(81, tile => tile).filter(tile => floor.territories[tile] == :madder)
  expect won.size == 5 and won.has(middle)
  expect won.all(tile => floor.seats.grains[tile] == :jade)
  expect floor.seats.grains.count(grain => grain == :madder) == 5
}

test "sweeping keeps the walls and the orders, and nothing else" {
  var floor = Floor(small)
  floor.set_walls(wall_down_column(2), true)
  floor.paint(wall_down_column(5), :zigzag)
  before = copy floor
  pour_singly(edit floor, middle, :jade, 20)
  expect floor.swept() == before
}
