// Which tiles have a grain settled on them, and how many are still vacant in each enclosure.
import ./enclosures { Enclosures }
import ./glaze { Glaze }

// A tile has one seat, so no two grains can settle on it. A wall that's built over a settled grain
// covers it, and it's still there when the wall comes down.
pub type Seats {
  pub readonly enclosures: Enclosures,
  pub readonly grains: List<Glaze?>,
  pub readonly settled: Size,
  vacancies: List<Size>,
}
  claim @grains.size == @enclosures.walls.size and @vacancies.size == @grains.size
  claim @settled == @grains.count(grain => grain is not none)
  claim every label in 0..@vacancies.size {
    @vacancies[label] == vacant_among(@grains.size, label, @enclosures, @grains)
  }

// How many of the first tiles are vacant, and in the enclosure that has this label.
pub spec fn vacant_among(tiles: Int, label: Int, enclosures: Enclosures, grains: [Glaze?]) -> Int {
  range_list(0, tiles)
    .count(t => enclosures.labels[t] == label and not enclosures.walls[t] and grains[t] is none)
}

pub fn Seats.new(take enclosures: Enclosures) -> Seats {
  claim result.settled == 0 and result.enclosures == old enclosures

  grains = List<Glaze?>.filled(enclosures.walls.size, none)
  vacancies = count_vacancies(enclosures, grains)
  Seats { enclosures, grains, settled: 0, vacancies }
}

pub fn Seats.restored(take enclosures: Enclosures, take grains: List<Glaze?>) -> Seats {
  proved require grains.size == enclosures.walls.size
  claim result.enclosures == old enclosures and result.grains == old grains

  vacancies = count_vacancies(enclosures, grains)
  settled = grains.count(grain => grain is not none)
  Seats { enclosures, grains, settled, vacancies }
}

// How many vacant tiles a grain could reach from this one.
pub inline fn Seats.vacancies_around(self, tile: Size) -> Size {
  require tile < @grains.size
  claim result == vacant_among(@grains.size, @enclosures.labels[tile], @enclosures, @grains)
  claim if @enclosures.walls[tile] { result == 0 } else if @grains[tile] is none { result > 0 }

  @vacancies[@enclosures.labels[tile]]
}

pub fn Seats.settle(edit self, tile: Size, glaze: Glaze) {
  proved require tile < @grains.size and @grains[tile] is none and not @enclosures.walls[tile]
  claim @grains == (old @grains).with_item_at(tile, some(glaze)) and @settled == old @settled + 1
  claim identical(@enclosures, old @enclosures)

  @grains[tile] = glaze
  @settled += 1
  @vacancies[@enclosures.labels[tile]] -= 1
}

pub fn Seats.rebuild(edit self, take enclosures: Enclosures) {
  proved require enclosures.grid == @enclosures.grid
  claim @grains == old @grains and @settled == old @settled and @enclosures == old enclosures

  @vacancies = count_vacancies(enclosures, @grains)
  @enclosures = enclosures
}

fn count_vacancies(enclosures: Enclosures, grains: [Glaze?]) -> List<Size> {
  proved require grains.size == enclosures.walls.size
  claim result.size == grains.size
  claim every label in 0..result.size {
    result[label] == vacant_among(grains.size, label, enclosures, grains)
  }

  var vacancies = List.filled(grains.size, Size(0))
  for tile, grain in grains {
    invariant every label in 0..vacancies.size {
      vacancies[label] == vacant_among(tile, label, enclosures, grains)
    }

    if grain is none and not enclosures.walls[tile] { vacancies[enclosures.labels[tile]] += 1 }
  }

  vacancies
}
