// Helpers for the scripts and tests that grow a floor at the page's own size.
import /site/src/engine { Engine, Reading, Work }
import /site/src/grid { floor_grid }

// Runs the floor until it's at rest or stuck, or has had `most_beats`. The count of beats that it
// returns is rounded up, since it runs in spells.
pub fn run_to_end(edit handle: Engine, most_beats: Int = Int.max_value()) -> ignorable Int {
  var beats = 0
  while beats < most_beats and not engine.survey(handle).has_stopped() {
    beats += engine.run(edit handle, Work { beats: 100_000, grains: 9999, steps: 9_999_999 }).beats
  }

  beats
}

// What's drawn of each tile, and what its card would say.
pub data EveryTile { codes: List<u32>, readings: List<Reading?> }

pub fn every_tile(handle: Engine) -> EveryTile {
  places = List.filled_by(floor_grid.size(), tile => floor_grid.place_of(tile))
  EveryTile {
    codes: engine.tile_codes(handle),
    readings: places.map(place => engine.inspect(handle, place)),
  }
}
