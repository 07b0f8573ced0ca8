// Grows One spring at its full size, with and without a ring that's undone along the way.
import /site/src/engine { Command, Reading, Work }
import /site/src/grid { floor_grid }
import /site/src/scenes

// It pours a while before each command, and returns every tile's code and reading.
fn grow(commands: [Command]) -> (List<u32>, List<Reading?>) {
  var handle = engine.open(:one_spring)
  a_while = Work { beats: 100_000, grains: 2000, steps: 9_999_999 }
  for command in commands {
    _ = engine.run(edit handle, a_while)
    engine.obey(edit handle, command)
  }

  while not engine.survey(handle).has_stopped() { _ = engine.run(edit handle, a_while) }
  places = List.filled_by(floor_grid.size(), tile => floor_grid.place_of(tile))
  (engine.tile_codes(handle), places.map(place => engine.inspect(handle, place)))
}

fn main() -> u8 {
  if grow([:begin_stroke, :build(:ring(scenes.middle, 20.0, 2)), :undo]) != grow([]) {
    Log.line("One spring ended differently for a ring that was undone")
    return 1
  }

  0
}
