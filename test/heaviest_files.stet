// Opens the files that cost the most to run, of those that a forger could get past the limits. None
// may hold up the page for long.
import /site/src/diary { Deed, Entry }
import /site/src/engine { Command, Work }
import /site/src/floor { Grain }
import /site/src/floor_file { Kept, most_parts }
import /site/src/grid { Place, floor_grid }
import /site/src/mosaic { Mosaic, Progress, Spring }

// The slowest takes about two seconds. This leaves room for a busy machine.
const longest_wait = 20s

data Load { springs: Size = 0, travelers: Size = 0, top_ups: Size = 0, placings: Size = 0 }

fn spring_number(k: Int) -> Spring {
  Spring { place: Place { x: 1 + k % 479, y: 1 + k / 479 }, glaze: :jade, measure: 0 }
}

fn grain_on(tile: Size) -> Grain { Grain { tile, came_from: tile, source: tile, glaze: :jade } }

// All the travelers but the last are walled in, and all the deeds fall due as that one settles.
fn forged(load: Load) -> List<u8> {
  bare = Mosaic(floor_grid)
  travelers = List.filled(load.travelers, grain_on(0)) + [grain_on(290 * 481 + 9)]
  deeds = List.filled_by(load.placings, k => Deed.place_spring(spring_number(k)))
    + List.filled(load.top_ups, Deed.top_up(0))
  mosaic = Mosaic.restored(floor_grid, bare.floor.tiles(), Progress {
    ..bare.progress(),
    travelers,
    poured: travelers.size,
    springs: List.filled_by(load.springs, spring_number),
    ahead: deeds.map(deed => Entry { time: 1, deed }),
  })

  floor_file.write(Kept { name: "Heavy", coloring: :glazes, mosaic })
}

// It's the longest of the frames that open it, start it over, top it up and undo that.
fn longest_frame(file: [u8]) -> Duration {
  var handle = engine.open(:empty_floor), longest = 0s
  for command in [Command.open_file(file), :sweep, :top_up(1), :undo] {
    start = Clock.monotonic()
    engine.obey(edit handle, command)
    _ = engine.run(edit handle, Work { beats: 120_000, grains: 240, steps: 40_000 })
    _ = engine.survey(handle)
    longest = max(longest, Clock.monotonic() - start)
  }

  longest
}

fn main() -> u8 {
  (whole, half, third) = (most_parts - 1, most_parts / 2 - 1, most_parts / 3 - 1)
  for load in [
    Load { springs: whole },
    Load { top_ups: whole },
    Load { placings: whole },
    Load { springs: half, travelers: half },
    Load { springs: half, top_ups: half },
    Load { springs: third, travelers: third, top_ups: third },
  ] {
    wait = longest_frame(forged(load))
    Console.print(
      "{load.springs} springs, {load.travelers} travelers, {load.top_ups + load.placings} deeds: {wait}"
    )
    if wait > longest_wait {
      Log.line("That file would hold up the page")
      return 1
    }
  }

  0
}
