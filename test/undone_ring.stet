// Grows One spring at its full size, with and without a ring that's undone along the way.
import /site/src/engine { Command, Work }
import /site/src/scenes
import /test/support/full_size { EveryTile, every_tile, run_to_end }

// It pours a while before each command.
fn grow(commands: [Command]) -> EveryTile {
  var handle = engine.open(:one_spring)
  a_while = Work { beats: 100_000, grains: 2000, steps: 9_999_999 }
  for command in commands {
    _ = engine.run(edit handle, a_while)
    engine.obey(edit handle, command)
  }

  run_to_end(edit handle)
  every_tile(handle)
}

fn main() -> u8 {
  if grow([:begin_stroke, :build(:ring(scenes.middle, 20.0, 2)), :undo]) != grow([]) {
    Log.line("One spring ended differently for a ring that was undone")
    return 1
  }

  0
}
