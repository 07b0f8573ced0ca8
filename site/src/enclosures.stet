// The walls, and the enclosures that they divide the floor into.
import ./grid { Grid, Side }

const unvisited = -1

// An enclosure is labeled with the number of its first tile, and a wall with its own number. The
// claims say that two open tiles have the same label just when a grain could walk between them.
pub type Enclosures {
  pub readonly grid: Grid,
  pub readonly walls: List<Bool>,
  pub readonly labels: List<Int>,
  ways_back: List<WayBack>,
}
  claim @walls.size == @grid.size() and @labels.size == @walls.size == @ways_back.size
  claim every tile, label in @labels { 0 <= label < @labels.size and @walls[label] == @walls[tile] }
  claim has_rim(@grid, @walls)
  // No step leads from one enclosure into another.
  claim every tile in 0..@walls.size { is_sealed(tile, @grid.width, @walls, @labels) }
  // Every tile has a way back to the first of its enclosure, each step of which comes closer.
  claim every tile in 0..@walls.size { leads_back(tile, @grid.width, @walls, @labels, @ways_back) }

// The neighbor from which the flood reached a tile, and how far it had come.
type WayBack { neighbor: Size = 0, distance: Size = 0 }

// The outermost tiles are all walls.
pub spec fn has_rim(grid: Grid, walls: [Bool]) -> Bool {
  every tile in 0..walls.size { walls[tile] or grid.is_inside(grid.place_of(tile)) }
}

spec fn is_sealed(tile: Int, width: Int, walls: [Bool], labels: [Int]) -> Bool {
  every next in 0..walls.size {
    if can_step(tile, next, width, walls) { labels[next] == labels[tile] }
  }
}

spec fn leads_back(tile: Int, width: Int, walls: [Bool], labels: [Int], ways: [WayBack]) -> Bool {
  next = ways[tile].neighbor
  labels[tile] == tile
    or (next < walls.size
      and can_step(tile, next, width, walls)
      and labels[next] == labels[tile]
      and ways[next].distance < ways[tile].distance)
}

spec fn can_step(tile: Int, next: Int, width: Int, walls: [Bool]) -> Bool {
  not walls[tile] and not walls[next] and ((next - tile).abs() == 1 or (next - tile).abs() == width)
}

// A step is what it looks like on the floor: from an open tile to an open one that shares a side
// with it. Thanks to the rim, none goes from the end of one row to the start of the next.
pub proof fn steps_go_next_door(enclosures: Enclosures, tile: Size, next: Size) {
  require enclosures.is_open(tile) and enclosures.is_open(next)

  spec (from, to) = (enclosures.grid.place_of(tile), enclosures.grid.place_of(next))
  claim can_step(tile, next, enclosures.grid.width, enclosures.walls)
    == ((to.x - from.x).abs() + (to.y - from.y).abs() == 1)
}

// Floods each enclosure in turn, from its first tile.
pub fn Enclosures.new(grid: Grid, take walls: List<Bool>) -> Enclosures {
  require walls.size == grid.size()
  proved require has_rim(grid, walls)
  claim result.grid == grid and result.walls == old walls

  var labels = List.filled(walls.size, unvisited), ways = List.filled(walls.size, WayBack {})
  var pending = List<Size>()
  for first in 0..walls.size {
    invariant labels.size == walls.size == ways.size and pending.is_empty()
    invariant every t, label in labels {
      if label == unvisited {
        t >= first
      } else {
        0 <= label < first
          and walls[label] == walls[t]
          and is_sealed(t, grid.width, walls, labels)
          and leads_back(t, grid.width, walls, labels, ways)
      }
    }

    if labels[first] != unvisited { continue }
    labels[first] = first
    if not walls[first] { pending.push(first) }
    while pending.pop() is some(tile) {
      invariant labels.size == walls.size == ways.size
      invariant every t in pending { t < walls.size and labels[t] == first and not walls[t] }
      invariant every t, label in labels {
        if label == unvisited {
          t > first
        } else {
          0 <= label <= first
            and walls[label] == walls[t]
            and (pending.has(t) or is_sealed(t, grid.width, walls, labels))
            and leads_back(t, grid.width, walls, labels, ways)
        }
      }

      spread(tile, grid, walls, edit labels, edit ways, edit pending)
    }
  }

  Enclosures { grid, walls, labels, ways_back: ways }
}

// Passes a tile's label on to each open neighbor that has none, and leaves those pending.
fn spread(
  tile: Size,
  grid: Grid,
  walls: [Bool],
  edit labels: List<Int>,
  edit ways: List<WayBack>,
  edit pending: List<Size>,
) {
  proved require labels.size == walls.size == ways.size
  proved require tile < walls.size and labels[tile] != unvisited and not walls[tile]
  claim labels.size == walls.size == ways.size
  claim every t, label in labels {
    if (old labels)[t] == unvisited and can_step(tile, t, grid.width, walls) {
      label == labels[tile]
        and pending.has(t)
        and ways[t].neighbor == tile
        and ways[t].distance > ways[tile].distance
    } else {
      label == (old labels)[t] and ways[t] == (old ways)[t]
    }
  }

  claim every t in old pending { pending.has(t) }
  claim every t in pending {
    (old pending).has(t) or (t < walls.size and labels[t] == labels[tile] and not walls[t])
  }

  for side in Side.all {
    next = grid.beside(tile, side)
    if 0 <= next < walls.size and not walls[next] and labels[next] == unvisited {
      labels[next] = labels[tile]
      ways[next] = WayBack { neighbor: tile, distance: ways[tile].distance + 1 }
      pending.push(next)
    }
  }
}

// A floor that has no walls but its rim.
pub fn Enclosures.bare(grid: Grid) -> Enclosures {
  claim result.grid == grid
  claim every tile, is_wall in result.walls { is_wall == not grid.is_inside(grid.place_of(tile)) }

  Enclosures(grid, List.filled_by(grid.size(), tile => not grid.is_inside(grid.place_of(tile))))
}

pub inline fn Enclosures.is_open(self, tile: Int) -> Bool {
  0 <= tile < @walls.size and not @walls[tile]
}
