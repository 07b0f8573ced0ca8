import ./floor { Floor }
import ./grid { Grid }

const small = Grid { width: 31, height: 31 }

type Coordinate = Int where 3 <= it <= 27

fn divides(walls: [Place], a: Place, b: Place) -> Bool {
  var floor = Floor(small)
  floor.set_walls(walls, true)
  tiles = small.tiles_at([a, b])
  enclosures = floor.seats.enclosures
  tiles.all(tile => enclosures.is_open(tile))
    and enclosures.labels[tiles[0]] != enclosures.labels[tiles[1]]
}

test "the thinnest stroke is tight at any slant" (top: Coordinate, bottom: Coordinate) {
  wall = stroke(Place { x: top, y: 0 }, Place { x: bottom, y: 30 }, 1)
  expect divides(wall, Place { x: 1, y: 15 }, Place { x: 29, y: 15 })
}

test "the thinnest ring is tight at any size" {
  (center, radius) = (Place { x: 15, y: 15 }, F64(each(10..140)) / 10.0)
  expect divides(ring(center, radius, 1), center, Place { x: 1, y: 1 })
}

test "a stroke that goes nowhere is a dot" {
  place = Place { x: 4, y: 9 }
  expect stroke(place, place, 1) == [place]
  expect stroke(place, place, 5).size == 21
}
