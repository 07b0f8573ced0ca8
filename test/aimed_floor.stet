// Aims every tile of One spring at its full size, before the first grain and again after the last.
import /site/src/engine { Engine }
import /site/src/grid { Place, Side }
import /site/src/scenes { middle }
import /test/support/full_size { every_tile, run_to_end }

// It takes two drags of the widest brush, from one end of the floor to the other.
fn aim_everywhere(edit handle: Engine, side: Side) {
  start = Clock.monotonic()
  for y in [75, 225] {
    engine.obey(edit handle, :aim(:stroke(Place { x: 0, y }, Place { x: 480, y }, 200), side))
  }

  Console.print("Aiming {side.name} took {Clock.monotonic() - start}")
}

// Whether the second has the first's grains and counts, turned a quarter clockwise.
fn is_turned(unaimed: Engine, aimed: Engine) -> Bool {
  for x in -149..=149 {
    for y in -149..=149 {
      plain = engine.inspect(unaimed, Place { x: middle.x + x, y: middle.y + y }) else return false
      turned = engine.inspect(aimed, Place { x: middle.x - y, y: middle.y + x }) else return false
      if turned.grain != plain.grain or turned.sent != plain.sent[3..] + plain.sent[..3] {
        return false
      }
    }
  }

  true
}

fn main() -> u8 {
  var unaimed = engine.open(:one_spring), aimed = engine.open(:one_spring)
  aim_everywhere(edit aimed, :east)
  run_to_end(edit unaimed)
  run_to_end(edit aimed)
  if engine.survey(aimed).settled != 67_000 or not is_turned(unaimed, aimed) {
    Log.line("Aimed east, One spring isn't the unaimed one turned a quarter clockwise")
    return 1
  }

  aim_everywhere(edit aimed, :west)
  file = engine.file_of(aimed, "Aimed", :glazes)
  Console.print("Its file has {file.size} bytes.")
  engine.obey(edit unaimed, :open_file(file))
  if file.size >= 2_000_000 or every_tile(unaimed) != every_tile(aimed) {
    Log.line("The aimed floor didn't come back as it was, from a small file")
    return 1
  }

  0
}
