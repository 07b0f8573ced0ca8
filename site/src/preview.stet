// What the page is told of a floor in a file, before it's opened.
import ./exhibit { Exhibit }
import ./faces { Coloring }
import ./floor_file { Kept }
import ./grid { Area }
import ./mosaic { Mosaic }
import ./scenes { Scene }

// It keeps the view from closing in on a floor that has only a grain or two.
const opening_margin = 6

pub data Preview { exhibit: Exhibit, coloring: Coloring, settled: Size }

pub fn Preview.of(kept: Kept) -> Preview {
  claim result.settled == kept.mosaic.floor.seats.grains.count(grain => grain is not none)

  Preview {
    exhibit: exhibit_of(kept),
    coloring: kept.coloring,
    settled: kept.mosaic.floor.seats.settled,
  }
}

pub fn exhibit_of(kept: Kept) -> Exhibit { :mine(kept.name, whole_of(kept.mosaic)) }

// It takes in every grain, spring, wall and patch of paint.
fn whole_of(mosaic: Mosaic) -> Area {
  floor = mosaic.floor
  var whole: Area? = none
  for spring in mosaic.springs + mosaic.springs_to_come() {
    whole = Area.at(spring.place).joined(whole)
  }

  for tile, turnstile in floor.turnstiles {
    place = floor.grid().place_of(tile)
    is_bare = floor.seats.grains[tile] is none
      and not floor.seats.enclosures.walls[tile]
      and turnstile.painted == :clockwise
    if not is_bare and floor.grid().is_inside(place) { whole = Area.at(place).joined(whole) }
  }

  whole?.widened(opening_margin) else Scene.empty_floor.opening_area()
}
