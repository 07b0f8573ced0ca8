// The walls, and the enclosures that they divide the floor into.
import ./grid { Grid, Side }

const unvisited = -1

// An enclosure is labeled with the number of its first tile, and a wall with its own number. The
// claims say that two open tiles have the same label just when a grain could walk between them.
pub type Enclosures {
  pub readonly grid: Grid,
  pub readonly walls: List<Bool>,
  pub readonly labels: List<Int>,
  distances: List<Size>,
}
  claim @walls.size == @grid.size() and @labels.size == @walls.size
  claim @distances.size == @walls.size
  claim every tile, label in @labels { 0 <= label < @labels.size and @walls[label] == @walls[tile] }
  // No step leads from one enclosure into another.
  claim every tile in 0..@walls.size { is_sealed(tile, @grid, @walls, @labels) }
  // Every tile has a way back to the first of its enclosure, each step of which comes closer.
  claim every tile in 0..@walls.size { leads_back(tile, @grid, @walls, @labels, @distances) }

spec fn is_sealed(tile: Int, grid: Grid, walls: [Bool], labels: [Int]) -> Bool {
  every side: Side {
    next = tile + side.dx + side.dy * grid.width
    if are_open(tile, next, walls) { labels[next] == labels[tile] }
  }
}

spec fn leads_back(tile: Int, grid: Grid, walls: [Bool], labels: [Int], distances: [Size]) -> Bool {
  labels[tile] == tile or any side: Side {
    next = tile + side.dx + side.dy * grid.width
    are_open(tile, next, walls)
      and labels[next] == labels[tile]
      and distances[next] < distances[tile]
  }
}

spec fn are_open(tile: Int, next: Int, walls: [Bool]) -> Bool {
  not walls[tile] and 0 <= next < walls.size and not walls[next]
}

// Floods each enclosure in turn, from its first tile.
pub fn Enclosures.new(grid: Grid, take walls: List<Bool>) -> Enclosures {
  require walls.size == grid.size()
  claim result.grid == grid and result.walls == old walls

  var labels = List.filled(walls.size, unvisited), distances = List.filled(walls.size, Size(0))
  var pending = List<Size>()
  for first in 0..walls.size {
    invariant labels.size == walls.size and distances.size == walls.size and pending.is_empty()
    invariant every t, label in labels {
      if label == unvisited {
        t >= first
      } else {
        0 <= label < first
          and walls[label] == walls[t]
          and is_sealed(t, grid, walls, labels)
          and leads_back(t, grid, walls, labels, distances)
      }
    }

    if labels[first] != unvisited { continue }
    labels[first] = first
    if not walls[first] { pending.push(first) }
    while pending.pop() is some(tile) {
      invariant labels.size == walls.size and distances.size == walls.size
      invariant every t in pending { t < walls.size and labels[t] == first and not walls[t] }
      invariant every t, label in labels {
        if label == unvisited {
          t > first
        } else {
          0 <= label <= first
            and walls[label] == walls[t]
            and (pending.has(t) or is_sealed(t, grid, walls, labels))
            and leads_back(t, grid, walls, labels, distances)
        }
      }

      for side in Side.all {
        next = grid.beside(tile, side)
        if 0 <= next < walls.size and not walls[next] and labels[next] == unvisited {
          labels[next] = first
          distances[next] = distances[tile] + 1
          pending.push(next)
        }
      }
    }
  }

  Enclosures { grid, walls, labels, distances }
}

// A floor that has no walls but its rim.
pub fn Enclosures.bare(grid: Grid) -> Enclosures {
  claim result.grid == grid

  Enclosures(grid, List.filled_by(grid.size(), tile => not grid.is_inside(grid.place_of(tile))))
}

pub inline fn Enclosures.is_open(self, tile: Int) -> Bool {
  0 <= tile < @walls.size and not @walls[tile]
}
