// The collection: floors that are laid out and ready to pour.
import math { tau }
import ./glaze { Glaze }
import ./grid { Area, Place, floor_grid }
import ./mosaic { Mosaic, Spring }
import ./shapes { Point, distance, point_of, ring, stroke }
import ./turnstile { Order }

// `opening_reach` is how many tiles are in view at first, on each side of the middle.
pub table Scene | title: Str     | opening_reach: Int {
  four_springs  | "Four springs" | 7
  rose_window   | "Rose window"  | 143
  peacock       | "Peacock"      | 30
  waterfall     | "Waterfall"    | 140
  flower        | "Flower"       | 125
  cloisters     | "Cloisters"    | 90
  quatrefoil    | "Quatrefoil"   | 80
  sampler       | "Sampler"      | 140
  one_spring    | "One spring"   | 30
  empty_floor   | "Empty floor"  | 60
}

pub table caption(scene: Scene) -> Str {
  :four_springs => "A grain stops on the first vacant tile. An occupied tile turns its arrow and passes it on."
  :rose_window  => "Each pane has a spring of its own, which stops when the pane is full."
  :peacock      => "Each new color wells up through the last one, and pushes it aside."
  :waterfall    => "These arrows point south a little too often, so the grains stream around the stones."
  :flower       => "Seventeen mosaics run into one another, and seams form where they meet."
  :cloisters    => "The grains fill each court, and then bud through its doors."
  :quatrefoil   => "Wide and tall turning orders draw the circle out into four lobes."
  :sampler      => "Six springs pour the same measure, each onto a different turning order."
  :one_spring   => "Nothing here is random, and nothing measures a circle. Look how round it is."
  :empty_floor  => "It's all yours. Touch the floor to place a spring."
}

pub const middle = Place { x: floor_grid.width / 2, y: floor_grid.height / 2 }

// It's more than any pane of the window can hold.
const plenty = 9000

pub fn Scene.opening_area(self) -> Area { Area.at(middle).widened(@opening_reach) }

// The tour goes round and round, and leaves out the empty floor, which is last.
pub fn Scene.next_on_tour(self) -> Scene {
  // It moves on, and passes over no other floor on the way.
  claim result != self and result != :empty_floor
  claim every other: Scene {
    other == self or other == :empty_floor or @places_before(result) <= @places_before(other)
  }

  if Int(self) + 1 < Int(Scene.empty_floor) { Scene.all[Int(self) + 1] } else { Scene.all[0] }
}

// How far down the menu another floor is, going round from the bottom to the top.
spec fn Scene.places_before(self, other: Scene) -> Int {
  (Int(other) - Int(self) + Scene.all.size) % Scene.all.size
}

pub fn Scene.lay_out(self) -> Mosaic {
  var mosaic = Mosaic(floor_grid)
  match self {
    :four_springs => four_springs(edit mosaic)
    :rose_window => rose_window(edit mosaic)
    :peacock => peacock(edit mosaic)
    :waterfall => waterfall(edit mosaic)
    :flower => flower(edit mosaic)
    :cloisters => cloisters(edit mosaic)
    :quatrefoil => quatrefoil(edit mosaic)
    :sampler => sampler(edit mosaic)
    :one_spring => add_spring(edit mosaic, middle, :cobalt, 67_000)
    :empty_floor => {}
  }

  mosaic
}

fn four_springs(edit mosaic: Mosaic) {
  for k, glaze in [Glaze.madder, Glaze.saffron, Glaze.cobalt, Glaze.amethyst] {
    add_spring(edit mosaic, around(4.0, (F64(k) + 0.5) / 4.0), glaze, 12_500)
  }

  // This is the first thing that a visitor sees, so it has a head start.
  while mosaic.floor.poured < 130 { mosaic.beat() }
}

// Six circles that meet in the middle cut the window into panes.
fn rose_window(edit mosaic: Mosaic) {
  mosaic.build_walls(ring(middle, 141.0, 3) + ring(middle, 26.0, 2))
  for k in 0..6 {
    circle = ring(around(70.0, F64(k) / 6.0), 70.0, 2)
    mosaic.build_walls(circle.filter(place => distance(place, middle) > 26.0))
  }

  add_spring(edit mosaic, middle, :saffron, plenty)
  add_circle_of_springs(edit mosaic, 6, 45.0, 0.0, :amethyst, plenty)
  add_circle_of_springs(edit mosaic, 6, 80.0, 0.5, :madder, plenty)
  add_circle_of_springs(edit mosaic, 6, 110.0, 0.0, :cobalt, plenty)
  add_circle_of_springs(edit mosaic, 6, 132.0, 0.5, :jade, plenty)
}

fn peacock(edit mosaic: Mosaic) {
  add_spring(edit mosaic, middle, :jade, 17_000)
  add_circle_of_springs(edit mosaic, 6, 62.0, 0.0, :saffron, 2800, opens_at: 17_000)
  add_circle_of_springs(edit mosaic, 6, 68.0, 0.0, :cobalt, 1700, opens_at: 33_800)
  add_circle_of_springs(edit mosaic, 6, 74.0, 0.0, :amethyst, 500, opens_at: 44_000)
}

fn waterfall(edit mosaic: Mosaic) {
  mosaic.paint(region(_ => true), :falling)
  glazes = [Glaze.porcelain, Glaze.cobalt, Glaze.jade, Glaze.cobalt, Glaze.amethyst]
  for column in -4..=4 {
    add_spring(
      edit mosaic,
      from_middle(column * 32, column * column * 2 - 130),
      glazes[column.abs()],
      7400 - column * column * 100,
    )
  }

  for (x, y) in [(-96, -20), (-32, -40), (32, -40), (96, -20), (-64, 25), (0, 10), (64, 25)] {
    stone = from_middle(x, y)
    mosaic.build_walls(stroke(stone, stone, 21))
  }
}

fn flower(edit mosaic: Mosaic) {
  add_spring(edit mosaic, middle, :saffron, 6000)
  add_circle_of_springs(edit mosaic, 4, 62.0, 0.0, :madder, 4500)
  add_circle_of_springs(edit mosaic, 4, 62.0, 0.5, :amethyst, 4500)
  add_circle_of_springs(edit mosaic, 8, 122.0, 0.5, :jade, 1800)
}

fn cloisters(edit mosaic: Mosaic) {
  for (radius, door_count) in [(40.0, 6), (84.0, 12)] {
    doors = List.filled_by(door_count, k => around(radius, (F64(k) + 0.5) / F64(door_count)))
    wall = ring(middle, radius, 2)
    mosaic.build_walls(wall.filter(place => doors.all(door => distance(place, door) > 6.0)))
  }

  add_spring(edit mosaic, middle, :cobalt, 19_000)
  add_spring(edit mosaic, from_middle(0, 1), :saffron, 10_000, opens_at: 19_000)
  add_spring(edit mosaic, from_middle(0, -1), :madder, 3000, opens_at: 29_000)
}

fn quatrefoil(edit mosaic: Mosaic) {
  mosaic.paint(region(at => at.x.abs() >= at.y.abs()), :wide)
  mosaic.paint(region(at => at.y.abs() > at.x.abs()), :tall)
  add_spring(edit mosaic, middle, :madder, 14_000)
  add_circle_of_springs(edit mosaic, 4, 70.0, 0.0, :jade, 8000)
}

const swatches: List<(Order, Glaze)> = [
  (:clockwise, :cobalt),
  (:tall, :jade),
  (:zigzag, :madder),
  (:shuttle, :amethyst),
  (:wide, :saffron),
  (:counterclockwise, :porcelain),
]

fn sampler(edit mosaic: Mosaic) {
  for k, (order, glaze) in swatches {
    center = from_middle((k % 3 - 1) * 144, k / 3 * 144 - 72)
    mosaic.paint(shapes.places_where(Area.at(center).widened(70), _ => true), order)
    add_spring(edit mosaic, center, glaze, 10_500)
  }
}

fn add_spring(edit mosaic: Mosaic, place: Place, glaze: Glaze, measure: Size, opens_at: Size = 0) {
  mosaic.place_spring(Spring { place, glaze, measure, opens_at })
}

// The first spring is due north, or is turned from there by `shift` of the gap between two.
fn add_circle_of_springs(
  edit mosaic: Mosaic,
  count: Size,
  radius: F64,
  shift: F64,
  glaze: Glaze,
  measure: Size,
  opens_at: Size = 0,
) {
  for k in 0..count {
    add_spring(
      edit mosaic,
      around(radius, (F64(k) + shift) / F64(count)),
      glaze,
      measure,
      opens_at: opens_at,
    )
  }
}

fn from_middle(x: Int, y: Int) -> Place { Place { x: middle.x + x, y: middle.y + y } }

// The place that's this far from the middle, and this many turns clockwise from the north.
fn around(radius: F64, turns: F64) -> Place {
  (x, y) = ((turns * tau).sin() * radius, -(turns * tau).cos() * radius)
  from_middle(x.round().to_int_clamped(), y.round().to_int_clamped())
}

// `is_wanted` is given each place's offset from the middle.
fn region(is_wanted: fn(Point) -> Bool) -> List<Place> {
  shapes.places_where(floor_grid.area(), at => is_wanted(at - point_of(middle)))
}
