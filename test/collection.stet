// Grows each floor of the collection at its full size. One that never came to rest would hold up
// the tour for good. Each must also fit in a file of under 2 MB.
import /site/src/engine { Engine }
import /site/src/scenes { Scene }
import /test/support/full_size { run_to_end }

// The longest takes 15 million.
const most_beats = 100_000_000

// The fingerprints were taken from this program, so they only show that a mosaic has changed. If
// that's meant, look at the new one, and copy its figures here.
table finished(scene: Scene) -> (Size, u64) {
  :four_springs => (50_000, 18111745264911521024)
  :rose_window  => (56_559, 112394486807754229)
  :peacock      => (47_000, 2819259685725520172)
  :waterfall    => (60_600, 1435037440821785473)
  :flower       => (56_400, 14212368940087034788)
  :cloisters    => (32_000, 10830218031557747312)
  :quatrefoil   => (46_000, 9184145943087853238)
  :sampler      => (63_000, 6203722660307756470)
  :one_spring   => (67_000, 17582362673831408988)
  :empty_floor  => (0, 12735026845945764864)
}

fn fingerprint(codes: [u32]) -> u64 {
  var hash: u64 = 0
  for code in codes { hash = hash *% 1099511628211 +% u64(code) }
  hash
}

fn grows_as_before(scene: Scene) -> Bool {
  var handle = engine.open(scene)
  beats = run_to_end(edit handle, most_beats: most_beats)
  (seen, hash) = (engine.survey(handle), fingerprint(engine.tile_codes(handle)))
  Console.print("{scene.title}: {seen.settled} grains within {beats} beats, fingerprint {hash}")
  seen.is_at_rest
    and seen.travelers.is_empty()
    and (seen.settled, hash) == finished(scene)
    and fits_in_a_file(handle)
}

fn fits_in_a_file(handle: Engine) -> Bool {
  file = engine.file_of(handle, "Finished", :glazes)
  var reopened = engine.open(:empty_floor)
  engine.obey(edit reopened, :open_file(file))
  Console.print("  Its file has {file.size} bytes.")
  file.size < 2_000_000 and engine.tile_codes(reopened) == engine.tile_codes(handle)
}

fn main() -> u8 {
  for scene in Scene.all {
    if not grows_as_before(scene) {
      Log.line(
        "{scene.title} didn't come to rest as the mosaic that it used to be, in a small file"
      )
      return 1
    }
  }

  0
}
