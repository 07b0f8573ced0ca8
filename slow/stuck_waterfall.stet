// Gets Waterfall stuck with +10,000, and then again by starting over.
import /site/src/engine { Command }
import /test/support/full_size { run_to_end }

fn main() -> u8 {
  var handle = engine.open(:waterfall), endings = Set<List<u32>>()
  run_to_end(edit handle)
  for command in [Command.top_up(10_000), :sweep] {
    engine.obey(edit handle, command)
    run_to_end(edit handle)
    seen = engine.survey(handle)
    stuck = seen.springs.count(((_, flow)) => flow == :stuck)
    Console.print("{seen.poured} poured, {seen.settled} settled, {stuck} springs stuck")
    if (seen.poured, seen.settled, seen.travelers.size, stuck) != (88_142, 87_711, 431, 9) {
      Log.line("Waterfall didn't get stuck where it should")
      return 1
    }

    endings.add(engine.tile_codes(handle))
  }

  if endings.size != 1 {
    Log.line("Starting over ended with other tiles")
    return 1
  }

  0
}
