// Grows each floor of the collection at its full size. One that never came to rest would hold up
// the tour for good.
import /site/src/engine { Command, Engine, Reading, Work }
import /site/src/grid { floor_grid }
import /site/src/scenes { Scene }

// The longest takes 15 million.
const most_beats = 100_000_000

// The fingerprints were taken from this program, so they only show that a mosaic has changed. If
// that's meant, look at the new one, and copy its figures here.
table finished(scene: Scene) -> (Size, u64) {
  :four_springs => (50_000, 18111745264911521024)
  :rose_window  => (56_559, 112394486807754229)
  :peacock      => (47_000, 2819259685725520172)
  :waterfall    => (60_600, 1435037440821785473)
  :flower       => (56_400, 14212368940087034788)
  :cloisters    => (32_000, 10830218031557747312)
  :quatrefoil   => (46_000, 9184145943087853238)
  :sampler      => (63_000, 6203722660307756470)
  :one_spring   => (67_000, 17582362673831408988)
  :empty_floor  => (0, 12735026845945764864)
}

fn fingerprint(codes: [u32]) -> u64 {
  var hash: u64 = 0
  for code in codes { hash = hash *% 1099511628211 +% u64(code) }
  hash
}

// Returns about how many beats it took.
fn finish(edit handle: Engine) -> Int {
  var beats = 0
  while beats < most_beats and not engine.survey(handle).has_stopped() {
    beats += engine.run(edit handle, Work { beats: 100_000, grains: 9999, steps: 9_999_999 }).beats
  }

  beats
}

fn grows_as_before(scene: Scene) -> Bool {
  var handle = engine.open(scene)
  beats = finish(edit handle)
  (seen, hash) = (engine.survey(handle), fingerprint(engine.tile_codes(handle)))
  Console.print("{scene.title}: {seen.settled} grains within {beats} beats, fingerprint {hash}")
  seen.is_at_rest and seen.travelers.is_empty() and (seen.settled, hash) == finished(scene)
}

fn waterfall_gets_stuck() -> Bool {
  var handle = engine.open(:waterfall), endings = Set<List<u32>>()
  _ = finish(edit handle)
  for command in [Command.top_up(10_000), :sweep] {
    engine.obey(edit handle, command)
    _ = finish(edit handle)
    seen = engine.survey(handle)
    stuck = seen.springs.count(((_, flow)) => flow == :stuck)
    Console.print("Waterfall: {seen.poured} poured, {seen.settled} settled, {stuck} springs stuck")
    if (seen.poured, seen.settled, seen.travelers.size, stuck) != (88_142, 87_711, 431, 9) {
      return false
    }

    endings.add(engine.tile_codes(handle))
  }

  endings.size == 1
}

fn readings(handle: Engine) -> List<Reading?> {
  List.filled_by(floor_grid.size(), tile => engine.inspect(handle, floor_grid.place_of(tile)))
}

fn undone_ring_leaves_no_trace() -> Bool {
  var alone = engine.open(:one_spring), meddled = engine.open(:one_spring)
  for command in [Command.begin_stroke, :build(:ring(scenes.middle, 20.0, 2)), :undo] {
    _ = engine.run(edit meddled, Work { beats: 999_999, grains: 2000, steps: 99_999_999 })
    engine.obey(edit meddled, command)
  }

  _ = finish(edit alone)
  _ = finish(edit meddled)
  engine.tile_codes(meddled) == engine.tile_codes(alone) and readings(meddled) == readings(alone)
}

fn main() -> u8 {
  for scene in Scene.all {
    if not grows_as_before(scene) {
      Log.line("{scene.title} didn't come to rest as the mosaic that it used to be")
      return 1
    }
  }

  if not waterfall_gets_stuck() {
    Log.line("Waterfall didn't get stuck as it should, after +10,000 or after starting over")
    return 1
  }

  if not undone_ring_leaves_no_trace() {
    Log.line("One spring ended differently for a ring that was undone")
    return 1
  }

  0
}
