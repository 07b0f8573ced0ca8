// Keeps Peacock in mid-pour, and grows it to its full size both from that file and left alone.
import /site/src/engine { Work }
import /test/support/full_size { every_tile, run_to_end }

fn main() -> u8 {
  var left_alone = engine.open(:peacock), reopened = engine.open(:four_springs)
  _ = engine.run(edit left_alone, Work { beats: 9_999_999, grains: 9000, steps: 999_999_999 })
  engine.obey(edit reopened, :open_file(engine.file_of(left_alone, "Mine", :glazes)))
  seen = engine.survey(reopened)
  if seen.travelers.is_empty() or seen.springs.count(((_, flow)) => flow == :waiting) != 18 {
    Log.line("Peacock didn't open with grains traveling and 18 springs waiting")
    return 1
  }

  run_to_end(edit left_alone)
  run_to_end(edit reopened)
  if engine.survey(reopened).settled != 47_000 or every_tile(reopened) != every_tile(left_alone) {
    Log.line("Peacock ended differently for having been kept")
    return 1
  }

  0
}
