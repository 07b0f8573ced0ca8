// Sets of places, for a brush or a scene to work on.
import vectors { vec2 }
import ./grid { Area, Place }

pub type Point = vectors.Vec2<F64>

pub type Figure =
  | stroke(from: Place, to: Place, width: Size)
  | ring(center: Place, radius: F64, width: Size)

pub fn Figure.places(self) -> List<Place> {
  match self {
    :stroke(from, to, width) => stroke(from, to, width)
    :ring(center, radius, width) => ring(center, radius, width)
  }
}

pub fn point_of(place: Place) -> Point { vec2(F64(place.x), F64(place.y)) }

pub fn distance(a: Place, b: Place) -> F64 { (point_of(a) - point_of(b)).length() }

pub fn places_where(area: Area, is_wanted: fn(Point) -> Bool) -> List<Place> {
  var places = List<Place>()
  for y in area.top..=area.bottom {
    for x in area.left..=area.right {
      if is_wanted(point_of(Place { x, y })) { places.push(Place { x, y }) }
    }
  }

  places
}

// A straight line with round ends. Even at a width of 1, no grain can slip through it.
pub fn stroke(from: Place, to: Place, width: Size) -> List<Place> {
  area = Area.at(from).joined(Area.at(to)).widened(width)
  places_where(area, at => distance_to_line(at, point_of(from), point_of(to)) <= F64(width) / 2.0)
}

// The outline of a circle, which is as tight as a stroke.
pub fn ring(center: Place, radius: F64, width: Size) -> List<Place> {
  area = Area.at(center).widened(radius.to_int_clamped(0, 4096) + width + 1)
  places_where(area, at => ((at - point_of(center)).length() - radius).abs() <= F64(width) / 2.0)
}

fn distance_to_line(at: Point, from: Point, to: Point) -> F64 {
  along = (at - from).dot(to - from) / max((to - from).length_squared(), 1.0)
  (at - from.mix(to, along.clamp(0.0, 1.0))).length()
}
