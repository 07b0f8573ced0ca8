// A rectangle of tiles, which are numbered in rows from the top left.

pub table Side | dx: Int | dy: Int {
  north        | 0       | -1
  east         | 1       | 0
  south        | 0       | 1
  west         | -1      | 0
}

pub type Length = Int where 3 <= it <= 4096
pub data Grid { width: Length, height: Length }

// The size of the page's floor. Both sides are odd, so that one tile is in the very middle.
pub const floor_grid = Grid { width: 481, height: 301 }

// A tile's column and row.
pub data Place { x: Int, y: Int }

// A rectangle that includes its first and last columns and rows.
pub data Area { left: Int, top: Int, right: Int, bottom: Int }

pub fn Area.at(place: Place) -> Area {
  Area { left: place.x, top: place.y, right: place.x, bottom: place.y }
}

pub fn Area.width(self) -> Int { @right - @left + 1 }
pub fn Area.height(self) -> Int { @bottom - @top + 1 }

// The smallest area that holds both.
pub fn Area.joined(self, other: Area?) -> Area {
  area = other else return self
  Area {
    left: min(@left, area.left),
    top: min(@top, area.top),
    right: max(@right, area.right),
    bottom: max(@bottom, area.bottom),
  }
}

pub fn Area.widened(self, margin: Int) -> Area {
  Area {
    left: @left - margin,
    top: @top - margin,
    right: @right + margin,
    bottom: @bottom + margin,
  }
}

pub fn Grid.size(self) -> Size { @width * @height }

pub fn Grid.area(self) -> Area {
  Area { left: 0, top: 0, right: @width - 1, bottom: @height - 1 }
}

pub fn Grid.place_of(self, tile: Size) -> Place { Place { x: tile % @width, y: tile / @width } }

// The outermost tiles are the rim, which is always a wall. That keeps a step off the end of one row
// from arriving at the start of the next.
pub fn Grid.is_inside(self, place: Place) -> Bool {
  0 < place.x < @width - 1 and 0 < place.y < @height - 1
}

// It's none on the rim and beyond it.
pub fn Grid.tile_at(self, place: Place) -> Size? {
  claim (result is not none) == (0 < place.x < @width - 1 and 0 < place.y < @height - 1)
  claim if result is some(tile) { tile < @size() and @place_of(tile) == place }

  if @is_inside(place) { place.y * @width + place.x } else { none }
}

pub fn Grid.tiles_at(self, places: [Place]) -> List<Size> {
  claim every tile in result { tile < @size() }
  claim every tile in 0..@size() { result.has(tile) == @is_among(tile, places) }

  places.filter_map(place => @tile_at(place))
}

// Whether a tile is at one of these places, and isn't on the rim.
pub spec fn Grid.is_among(self, tile: Size, places: [Place]) -> Bool {
  @is_inside(@place_of(tile)) and places.has(@place_of(tile))
}

pub inline fn Grid.beside(self, tile: Size, side: Side) -> Int { tile + side.dx + side.dy * @width }

// Inside the rim, the tile beside another is one column or one row away.
pub proof fn beside_is_next_door(grid: Grid, tile: Size, side: Side) {
  require grid.is_inside(grid.place_of(tile))

  spec (from, next) = (grid.place_of(tile), grid.beside(tile, side))
  claim 0 <= next < grid.size()
  claim grid.place_of(next).x == from.x + side.dx and grid.place_of(next).y == from.y + side.dy
}

expect Grid { width: 5, height: 4 }.tile_at(Place { x: 3, y: 2 }) == 13
expect Grid { width: 5, height: 4 }.tile_at(Place { x: 4, y: 2 }) is none
expect Grid { width: 5, height: 4 }.place_of(13) == Place { x: 3, y: 2 }
expect Side.all.map(side => Grid { width: 5, height: 4 }.beside(7, side)) == [2, 8, 12, 6]
