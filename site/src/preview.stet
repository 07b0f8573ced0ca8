// What the page is told of a floor in a file, before it's opened.
import ./exhibit { Exhibit }
import ./faces { Coloring, Face, Style }
import ./floor { Floor }
import ./floor_file { Kept }
import ./grid { Area, Place }
import ./mosaic { Mosaic }
import ./scenes { Scene }
import ./tile_code { TileCode }

// It keeps the view from closing in on a floor that has only a grain or two.
const opening_margin = 6

pub data Preview { exhibit: Exhibit, coloring: Coloring, settled: Size, thumbnail: Thumbnail }

// It has a pixel for each tile, in rows. One for bare floor is clear.
pub data Thumbnail { width: Int, height: Int, pixels: List<u32> }

pub fn Preview.of(kept: Kept) -> Preview {
  claim result.settled == kept.mosaic.floor.seats.grains.count(grain => grain is not none)

  (exhibit, floor) = (exhibit_of(kept), kept.mosaic.floor)
  Preview {
    exhibit,
    coloring: kept.coloring,
    settled: floor.seats.settled,
    thumbnail: thumbnail_of(floor, floor.extent() else exhibit.opening_area(), kept.coloring),
  }
}

pub fn exhibit_of(kept: Kept) -> Exhibit { :mine(kept.name, whole_of(kept.mosaic)) }

// It takes in every grain, spring, wall, aim and patch of paint.
fn whole_of(mosaic: Mosaic) -> Area {
  floor = mosaic.floor
  var whole: Area? = none
  for spring in mosaic.springs + mosaic.springs_to_come() {
    whole = Area.at(spring.place).joined(whole)
  }

  for tile, turnstile in floor.turnstiles {
    place = floor.grid().place_of(tile)
    is_bare = floor.seats.grains[tile] is none
      and not floor.seats.enclosures.walls[tile]
      and turnstile.painted == :clockwise
      and turnstile.aim == :north
    if not is_bare and floor.grid().is_inside(place) { whole = Area.at(place).joined(whole) }
  }

  whole?.widened(opening_margin) else Scene.empty_floor.opening_area()
}

fn thumbnail_of(floor: Floor, area: Area, coloring: Coloring) -> Thumbnail {
  // Few tiles look different, and a color is slow to work out.
  var colors = Map<u32, u32>(), pixels = List<u32>()
  for y in area.top..=area.bottom {
    for x in area.left..=area.right {
      bits = floor.grid().tile_at(Place { x, y }).map(tile => TileCode.at(floor, tile).bits) else 0
      if not colors.has(bits) { colors[bits] = pixel_for(TileCode { bits }, coloring) }
      pixels.push(colors[bits])
    }
  }

  Thumbnail { width: area.width(), height: area.height(), pixels }
}

// It's the tile's color from far away, as the stage would draw it.
fn pixel_for(code: TileCode, coloring: Coloring) -> u32 {
  if not code.is_occupied() and not code.is_wall() and code.order() == 0 { return 0 }
  var face = Face { code, tone: F32(code.arrow()), presence: F32(Int(code.is_occupied())) }
  face.glaze(Style { coloring })
  face.flat_color().opaque().to_packed()
}
