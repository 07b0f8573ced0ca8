// Keeps Peacock in mid-pour, and grows it to its full size both from that file and left alone.
import /site/src/engine { Engine, Reading, Work }
import /site/src/grid { floor_grid }

fn finish(edit handle: Engine) {
  while not engine.survey(handle).has_stopped() {
    _ = engine.run(edit handle, Work { beats: 100_000, grains: 9999, steps: 9_999_999 })
  }
}

fn main() -> u8 {
  var left_alone = engine.open(:peacock), reopened = engine.open(:four_springs)
  _ = engine.run(edit left_alone, Work { beats: 9_999_999, grains: 9000, steps: 999_999_999 })
  engine.obey(edit reopened, :open_file(engine.file_of(left_alone, "Mine", :glazes)))
  seen = engine.survey(reopened)
  if seen.travelers.is_empty() or seen.springs.count(((_, flow)) => flow == :waiting) != 18 {
    Log.line("Peacock didn't open with grains traveling and 18 springs waiting")
    return 1
  }

  finish(edit left_alone)
  finish(edit reopened)
  if engine.survey(reopened).settled != 47_000 or readings(reopened) != readings(left_alone) {
    Log.line("Peacock ended differently for having been kept")
    return 1
  }

  0
}

// Every tile's code, and its counts.
fn readings(handle: Engine) -> (List<u32>, List<Reading?>) {
  places = List.filled_by(floor_grid.size(), tile => floor_grid.place_of(tile))
  (engine.tile_codes(handle), places.map(place => engine.inspect(handle, place)))
}
