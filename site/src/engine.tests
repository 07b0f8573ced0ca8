test "running in many short spells gives the same mosaic as one long one" {
  var hasty = open(:one_spring), patient = open(:one_spring)
  _ = run(edit hasty, Work { beats: 6000, grains: 9999, steps: 9_999_999 })
  var left: Size = 6000
  while left > 0 {
    left -= run(edit patient, Work { beats: min(left, 70), grains: 5, steps: 900 }).beats
  }

  expect hasty.mosaic == patient.mosaic
}

test "a survey counts the grains, and the codes show where they settled" {
  var engine = open(:one_spring)
  expect run(edit engine, Work { beats: 999, grains: 5, steps: 999 }).grains == 5
  seen = survey(engine)
  expect (seen.poured, seen.settled, seen.travelers.size) == (5, 4, 1)
  expect seen.extent == Area { left: 239, top: 150, right: 241, bottom: 151 }

  codes = tile_codes(engine).map(bits => TileCode { bits })
  expect codes.count(code => code.is_occupied()) == 4 and codes[151 * 481 + 240].is_occupied()
  expect codes.count(code => code.is_wall()) == 2 * 481 + 2 * 299
}

fn code_at(engine: Engine, place: Place) -> TileCode {
  TileCode { bits: tile_codes(engine)[place.y * 481 + place.x] }
}

test "each order can be painted, walled over and erased, on just the tiles of a figure" {
  order = Order.all[each(0..7)]
  var engine = open(:empty_floor)
  obey(edit engine, :paint(:stroke(east(0), east(2), 1), order))
  obey(edit engine, :build(:ring(east(2), 1.0, 1)))
  expect [-1, 0, 1, 2, 3].map(x => inspect(engine, east(x))?.order)
    == [some(Order.clockwise), order, none, order, none]

  obey(edit engine, :erase(:stroke(east(1), east(2), 1)))
  expect [0, 1, 2, 3].map(x => inspect(engine, east(x))?.order)
    == [some(order), Order.clockwise, Order.clockwise, none]
}

test "a tile that's painted in mid-round shows its paint, but is read in its old order" {
  var engine = grow([spring_at(0, :jade, 3), :paint(:stroke(east(0), east(0), 1), :wide)])
  expect code_at(engine, east(0)).order() == Int(Order.wide)
  expect inspect(engine, east(0))
    == Reading { order: :clockwise, arrow: :south, sent: [0, 1, 1, 0], grain: :jade }
  expect inspect(engine, Place { x: 0, y: 150 }) is none
  expect inspect(engine, Place { x: 481 + 240, y: 149 }) is none
}

test "the extent takes in a spring once it has opened, and not before" {
  late = Spring { place: east(50), glaze: :jade, measure: 1, opens_at: 9 }
  var engine = grow([spring_at(-7, :jade, 0), :place_spring(late)])
  expect flows(engine) == [:dry, :waiting] and survey(engine).extent == Area.at(east(-7))
  obey(edit engine, :top_up(0))
  expect survey(engine).extent == Area { left: 233, top: 150, right: 290, bottom: 150 }
}

// ## Paint

// Paints every tile within 30 of the middle, each way.
fn paint_square(order: Order) -> List<Command> {
  List.filled_by(61, k => {
    Command.paint(:stroke(Place { x: 210 + k, y: 120 }, Place { x: 210 + k, y: 180 }, 1), order)
  })
}

test "counterclockwise paint grows the mirror image of the plain mosaic" {
  set_time_limit(120s)
  plain = grow([spring_at(0, :jade, 1000)])
  mirrored = grow(paint_square(:counterclockwise) + [spring_at(0, :jade, 1000)])
  expect arrows(mirrored) == [291, 212, 239, 258]
  expect inspect(mirrored, Place { x: 238, y: 145 })
    == Reading { order: :counterclockwise, arrow: :west, sent: [116, 116, 116, 117], grain: :jade }

  for x in -20..=20 {
    for y in 130..=170 {
      tile = inspect(plain, Place { x: 240 + x, y }) else panic("it's open")
      image = inspect(mirrored, Place { x: 240 - x, y }) else panic("it's open")
      expect image.grain == tile.grain and image.sent == [0, 3, 2, 1].map(k => tile.sent[k])
    }
  }
}

test "a wide tile that's painted clockwise is read as before, until more grains end its round" {
  set_time_limit(120s)
  var engine = grow(paint_square(:wide) + [spring_at(0, :jade, 1000)])
  wide = Reading { order: :wide, arrow: :east, sent: [446, 893, 446, 892], grain: :jade }
  expect inspect(engine, east(0)) == wide
  for command in paint_square(:clockwise) { carry_out(edit engine, command) }
  expect inspect(engine, east(0)) == wide

  carry_out(edit engine, :top_up(1000))
  expect ledger(engine) == (2000, 2000, 0)
  expect inspect(engine, east(0))
    == Reading { order: :clockwise, arrow: :south, sent: [743, 744, 744, 743], grain: :jade }
}

// ## Starting over

// Places are counted in tiles east of the middle.
fn east(tiles: Int) -> Place { Place { x: scenes.middle.x + tiles, y: scenes.middle.y } }

fn spring_at(tiles: Int, glaze: Glaze, measure: Size) -> Command {
  :place_spring(Spring { place: east(tiles), glaze, measure })
}

// It runs in spells, as the page does, so the last one goes on after the floor has come to rest.
fn finish(edit engine: Engine, spell: Size = 1000) {
  while not engine.mosaic.is_at_rest() {
    _ = run(edit engine, Work { beats: spell, grains: 9999, steps: 999_999 })
  }
}

// The floor comes to rest after each command.
fn grow(commands: [Command], scene: Scene = :empty_floor) -> Engine {
  var engine = open(scene)
  finish(edit engine)
  for command in commands { carry_out(edit engine, command) }
  engine
}

fn carry_out(edit engine: Engine, command: Command) {
  obey(edit engine, command)
  finish(edit engine)
}

fn two_pools() -> Engine {
  grow([
    spring_at(0, :jade, 5000), spring_at(10, :amethyst, 1000), spring_at(-10, :porcelain, 1000),
  ])
}

fn territory_size(engine: Engine, glaze: Glaze) -> Int {
  floor = engine.mosaic.floor
  var size = 0
  for tile, grain in floor.seats.grains {
    if grain is not none and floor.territories[tile] == glaze { size += 1 }
  }

  size
}

fn territory_in_middle(engine: Engine) -> Glaze { engine.mosaic.floor.territories[150 * 481 + 240] }

fn flows(engine: Engine) -> List<Flow> { survey(engine).springs.map(((_, flow)) => flow) }

// A Floor has each tile's grain, territory, arrow and counts. It's too large to print.
fn have_same_tiles(a: Engine, b: Mosaic) -> Bool { a.mosaic.floor == b.floor }

test "two pools inside a jade disc come back after starting over" {
  set_time_limit(120s)
  var engine = two_pools()
  first = copy engine.mosaic
  carry_out(edit engine, :sweep)
  expect survey(engine).settled == 7000
  expect [Glaze.jade, :amethyst, :porcelain].map(glaze => territory_size(engine, glaze))
    == [5312, 688, 1000]
  expect territory_in_middle(engine) == :porcelain and have_same_tiles(engine, first)
}

test "a spring that was replaced pours again before the one that replaced it" {
  set_time_limit(120s)
  var engine = grow([spring_at(0, :jade, 5000), spring_at(0, :amethyst, 1000)])
  first = copy engine.mosaic
  carry_out(edit engine, :sweep)
  expect survey(engine).settled == 6000 and flows(engine) == [:dry]
  expect inspect(engine, east(0))?.sent == [4672, 4673, 4673, 4673]
  expect territory_in_middle(engine) == :amethyst and have_same_tiles(engine, first)
}

test "each top-up comes again where it came before" {
  var engine = grow([
    spring_at(0, :jade, 1000),
    :top_up(1000),
    spring_at(10, :madder, 1000),
    :top_up(1),
  ])
  first = copy engine.mosaic
  carry_out(edit engine, :sweep)
  grains = engine.mosaic.floor.seats.grains
  expect (grains.count(grain => grain == :jade), grains.count(grain => grain == :madder))
    == (2001, 1001)
  expect (territory_size(engine, :jade), territory_size(engine, :madder)) == (2002, 1000)
  expect have_same_tiles(engine, first)
}

test "a floor of the collection that was topped up comes back as it was" {
  set_time_limit(600s)
  var engine = grow([:top_up(1000)], scene: :cloisters)
  first = copy engine.mosaic
  carry_out(edit engine, :sweep)
  expect survey(engine).settled == 35_000 and have_same_tiles(engine, first)
}

test "a spring placed among traveling grains comes back there, at any pace and after a false start" {
  set_time_limit(120s)
  var engine = open(:empty_floor)
  obey(edit engine, spring_at(0, :jade, 5000))
  _ = run(edit engine, Work { beats: 999_999, grains: 2500, steps: 99_999_999 })
  expect survey(engine).poured == 2500 and survey(engine).travelers.size > 1
  carry_out(edit engine, spring_at(10, :madder, 1000))
  first = copy engine.mosaic

  obey(edit engine, :sweep)
  _ = run(edit engine, Work { beats: 999_999, grains: 1200, steps: 99_999_999 })
  expect flows(engine) == [:pouring]
  obey(edit engine, :sweep)
  finish(edit engine, spell: 7)
  expect survey(engine).settled == 6000 and have_same_tiles(engine, first)
}

test "a spring that was erased stays gone, and the one after it follows at once" {
  set_time_limit(120s)
  var engine = two_pools()
  obey(edit engine, :erase(:stroke(east(10), east(10), 1)))
  carry_out(edit engine, :sweep)
  expect survey(engine).settled == 6000 and flows(engine) == [:dry, :dry]
  expect (territory_size(engine, :jade), territory_size(engine, :porcelain)) == (5000, 1000)
}

test "a wall stands from the first grain, and the other springs follow the one that it stops" {
  set_time_limit(120s)
  var engine = two_pools()
  corners = [(-3, -3), (3, -3), (3, 3), (-3, 3)].map(((x, y)) => Place { x: 240 + x, y: 150 + y })
  for k in 0..4 {
    obey(edit engine, :build(:stroke(corners[k], corners[(k + 1) % 4], 1)))
  }

  carry_out(edit engine, :sweep)
  expect survey(engine).settled == 2025 and flows(engine) == [:full, :dry, :dry]
}

test "choosing a floor forgets what was poured" {
  set_time_limit(120s)
  var engine = two_pools()
  obey(edit engine, :open(:empty_floor))
  carry_out(edit engine, :sweep)
  expect survey(engine) == Survey { can_undo: true }
}

test "a spring that's erased or walled over takes with it the one that it replaced" {
  var engine = grow([spring_at(0, :jade, 50), spring_at(0, :madder, 20), spring_at(9, :cobalt, 7)])
  spot = Figure.stroke(east(0), east(0), 1)
  obey(edit engine, each(Command.erase(spot), Command.build(spot)))
  carry_out(edit engine, :sweep)
  expect survey(engine).settled == 7 and flows(engine) == [:dry]
}

test "what's done while it regrows takes effect at once, and the rest still follows" {
  var engine = grow([spring_at(0, :jade, 200), spring_at(5, :madder, 30), spring_at(9, :jade, 7)])
  obey(edit engine, :sweep)
  _ = run(edit engine, Work { beats: 9999, grains: 50, steps: 999_999 })
  obey(edit engine, spring_at(-5, :cobalt, 10))
  obey(edit engine, :top_up(1))
  obey(edit engine, :erase(:stroke(east(9), east(9), 1)))
  expect survey(engine).springs.map(((spring, _)) => spring.measure) == [201, 11]

  // The madder comes after the top-up, and the last spring was erased before it could come.
  finish(edit engine)
  expect survey(engine).springs.map(((spring, _)) => spring.poured) == [201, 11, 30]
  first = copy engine.mosaic
  carry_out(edit engine, :sweep)
  expect have_same_tiles(engine, first)
}

// ## Grains that can't settle

test "two grains under new walls are walled in, even at rest, until those walls are erased" {
  var engine = open(:empty_floor)
  obey(edit engine, spring_at(0, :jade, 1000))
  _ = run(edit engine, Work { beats: 9999, grains: 300, steps: 999_999 })
  spots = survey(engine).travelers[..2].map(grain => floor_grid.place_of(grain.tile))
  for spot in spots { obey(edit engine, :build(:stroke(spot, spot, 1))) }
  expect survey(engine).walled_in == 2 and survey(engine).travelers.size > 2

  finish(edit engine)
  for k, spot in spots {
    expect survey(engine).walled_in == 2 - k
    carry_out(edit engine, :erase(:stroke(spot, spot, 1)))
  }

  expect survey(engine).walled_in == 0 and survey(engine).settled == 1000
}

// ## Undo

test "Undo takes back an eraser's whole drag, then Start over, then a top-up" {
  var engine = grow([spring_at(0, :jade, 1000), :top_up(1000)])
  first = copy engine.mosaic
  obey(edit engine, :begin_stroke)
  for x in -6..6 { obey(edit engine, :erase(:stroke(east(x), east(x + 1), 3))) }
  expect flows(engine).is_empty()

  obey(edit engine, :undo)
  expect flows(engine) == [:dry]
  carry_out(edit engine, :sweep)
  expect survey(engine).settled == 2000 and have_same_tiles(engine, first)
  obey(edit engine, :undo)
  expect have_same_tiles(engine, first)
  obey(edit engine, :undo)
  expect survey(engine).settled == 1000 and survey(engine).is_at_rest
}

test "one Undo comes back from any number of untouched floors, even by way of the same one" {
  set_time_limit(120s)
  var engine = grow([spring_at(0, :jade, 100)])
  first = copy engine.mosaic
  for _ in 0..each(0, 12) { obey(edit engine, :open_next) }
  obey(edit engine, :open(:empty_floor))

  // A floor is untouched again once its only step is undone.
  obey(edit engine, spring_at(0, :madder, 1))
  expect obey(edit engine, :undo) == spring_at(0, :madder, 1)
  obey(edit engine, :open(:empty_floor))

  expect obey(edit engine, :undo) is some(:open(_) | :open_next)
  expect exhibit_of(engine) == :built_in(:empty_floor) and have_same_tiles(engine, first)
}

test "just the last ten steps can be undone, and the floor is still one that was worked on" {
  set_time_limit(120s)
  var engine = grow(List.filled_by(12, k => spring_at(k, :jade, 1)))
  for undone in 1..=11 {
    obey(edit engine, :undo)
    expect survey(engine).springs.size == max(12 - undone, 2)
    expect survey(engine).can_undo == (undone < 10)
  }

  obey(edit engine, :open_next)
  expect obey(edit engine, :undo) is some(:open(_) | :open_next)
  expect survey(engine).springs.size == 2
}

test "a spring that's refused is no step, and nor is a top-up with no spring to take it" {
  var window = open(:rose_window), empty = open(:empty_floor)
  for x in [141, 240, 999] { obey(edit window, spring_at(x, :jade, 1)) }
  obey(edit empty, :top_up(1000))
  expect not survey(window).can_undo and not survey(empty).can_undo
}

type Near = Int where -3 <= it <= 3

type Move =
  | spring(Near, Glaze)
  | top_up
  | start_over
  | wall(Near)
  | paint(Near, Order)
  | aim(Near, Side)
  | erase(Near)
  | leave

// Each move is followed by some beats of pouring.
type Moves = List<(Move, u8)> where it.size <= 4

fn play(edit engine: Engine, moves: [(Move, u8)]) {
  for (move, beats) in moves {
    if move is :wall(_) | :paint(_, _) | :aim(_, _) | :erase(_) { obey(edit engine, :begin_stroke) }
    obey(edit engine, match move {
      :spring(x, glaze) => spring_at(x, glaze, 20)
      :top_up => :top_up(9)
      :start_over => :sweep
      :wall(x) => :build(:ring(east(x), 2.0, 1))
      :paint(x, order) => :paint(:stroke(east(x), east(0), 3), order)
      :aim(x, side) => :aim(:stroke(east(x), east(0), 3), side)
      :erase(x) => :erase(:stroke(east(x), east(x), 3))
      :leave => :open_next
    })

    _ = run(edit engine, Work { beats, grains: 999, steps: 999_999 })
  }
}

test "whatever was done, and however it poured on, Undo goes back through just what was there" (
  moves: Moves,
) {
  set_time_limit(120s)
  var engine = open(:one_spring), earlier = List<(Mosaic, Visit)>(), is_worked_on = false
  for move in [(Move.top_up, u8(90))] + moves {
    before = (copy engine.mosaic, copy engine.visit)
    is_step = match move.0 {
      :spring(x, _) => not code_at(engine, east(x)).is_wall()
      :top_up => not flows(engine).is_empty()
      :leave => is_worked_on
      else => true
    }

    if is_step {
      earlier.push(before)
      is_worked_on = move.0 != :leave
    }

    play(edit engine, [move])
  }

  while earlier.pop() is some((mosaic, visit)) {
    obey(edit engine, :undo)
    is_same_mosaic = engine.mosaic == mosaic
    expect is_same_mosaic and engine.visit == visit
  }

  expect not survey(engine).can_undo
}

// ## Files

fn file_named(name: Str, engine: Engine) -> List<u8> { file_of(engine, name, :lace) }

// A page that has just been loaded opens the file.
fn opened(file: [u8]) -> Engine {
  var engine = open(:four_springs)
  obey(edit engine, :open_file(file))
  engine
}

fn neon_zoo() -> Engine { grow([spring_at(0, :jade, 1000), :top_up(1000)]) }

fn ledger(engine: Engine) -> (Size, Size, Size) {
  seen = survey(engine)
  (seen.poured, seen.settled, seen.travelers.size)
}

fn run_for(edit engine: Engine, beats: Size) {
  _ = run(edit engine, Work { beats, grains: 999_999, steps: 999_999_999 })
}

test "a file opens under its name, with nothing to undo, and Start over grows the same tiles" {
  zoo = neon_zoo()
  var engine = opened(file_named("Neon zoo", zoo))
  expect exhibit_of(engine).title() == "Neon zoo" and not survey(engine).can_undo
  expect ledger(engine) == (2000, 2000, 0) and have_same_tiles(engine, zoo.mosaic)
  carry_out(edit engine, :sweep)
  expect have_same_tiles(engine, zoo.mosaic)
}

test "a floor that's kept halfway through regrowing still gets its top-up" {
  var zoo = neon_zoo()
  first = copy zoo.mosaic
  obey(edit zoo, :sweep)
  run_for(edit zoo, 1500)
  expect survey(zoo).springs[0].0.measure == 1000 and survey(zoo).travelers.size > 0

  var engine = opened(file_named("Halfway", zoo))
  finish(edit engine)
  expect ledger(engine) == (2000, 2000, 0) and have_same_tiles(engine, first)
}

test "a shaft that's kept on its way to being stuck gets stuck on the same beat, and opens stuck" {
  set_time_limit(120s)
  shaft = Figure.stroke(Place { x: 240, y: 101 }, Place { x: 240, y: 160 }, 3)
  corners = [(238, 100), (242, 100), (242, 161), (238, 161)].map(((x, y)) => Place { x, y })
  var engine = open(:empty_floor)
  for k in 0..4 {
    obey(edit engine, :build(:stroke(corners[k], corners[(k + 1) % 4], 1)))
  }

  obey(edit engine, :paint(shaft, :falling))
  obey(edit engine, :place_spring(Spring {
    place: Place { x: 240, y: 160 },
    glaze: :jade,
    measure: 1000,
  }))

  run_for(edit engine, 300_000)

  engine = opened(file_named("Shaft", engine))
  expect ledger(engine) == (132, 84, 48)
  run_for(edit engine, 62_404)
  expect not survey(engine).is_stuck
  run_for(edit engine, 1)
  expect survey(engine).is_stuck

  engine = opened(file_named("Shaft", engine))
  expect survey(engine).is_stuck and flows(engine) == [:stuck]
  carry_out(edit engine, :paint(shaft, :clockwise))
  expect ledger(engine) == (180, 180, 0)
}

test "opening a file is a step only from a floor that was worked on, and N goes to Four springs" {
  zoo = file_named("Neon zoo", neon_zoo())
  var engine = opened(zoo)
  carry_out(edit engine, :top_up(1000))
  for name in ["Halfway", "Other"] { obey(edit engine, :open_file(renamed(zoo, name))) }
  for grains in [Size(3000), 2000] {
    obey(edit engine, :undo)
    expect exhibit_of(engine).title() == "Neon zoo" and survey(engine).settled == grains
  }

  obey(edit engine, :open_next)
  expect exhibit_of(engine) == :built_in(:four_springs) and not survey(engine).can_undo
}

test "naming a floor is no step, and leaves it one that was worked on" {
  var engine = grow([spring_at(0, :jade, 5), :give_name("Mine"), :open(:empty_floor), :undo])
  expect exhibit_of(engine).title() == "Mine" and survey(engine).settled == 5
  obey(edit engine, :undo)
  expect exhibit_of(engine).title() == "Mine" and not survey(engine).can_undo
}

test "a floor that comes back has the name that it was left with, and keeps it from there on" {
  var engine = grow([
    spring_at(0, :jade, 5), :give_name("First"), :top_up(1), :give_name("Second"),
    :open(:empty_floor), spring_at(0, :jade, 1), :give_name("Other"),
  ])
  for (name, grains) in [("Other", Size(0)), ("Second", 6), ("Second", 5), ("Second", 0)] {
    obey(edit engine, :undo)
    expect exhibit_of(engine).title() == name and survey(engine).settled == grains
  }
}

test "a file opens on a view of all its grains, springs, walls, paint and aims" {
  far = Place { x: 30, y: 40 }
  late = Spring { place: far, glaze: :jade, measure: 1, opens_at: 9 }
  engine = grow([
    spring_at(0, :jade, 2),
    each(
      Command.place_spring(late),
      :build(:stroke(far, far, 1)),
      :paint(:stroke(far, far, 1), :tall),
      :aim(:stroke(far, far, 1), :west),
    ),
  ])
  seen = preview_of(file_named("Far", engine))
  expect seen.exhibit == :mine("Far", Area { left: 24, top: 34, right: 247, bottom: 156 })
  expect (seen.settled, seen.coloring) == (2, :lace)
}

// ## Aiming

// Aims these columns, counted from the middle, for 20 tiles up and down.
fn aim_columns(first: Int, last: Int, side: Side) -> List<Command> {
  List.filled_by(last - first + 1, k => {
    x = 240 + first + k
    Command.aim(:stroke(Place { x, y: 130 }, Place { x, y: 170 }, 1), side)
  })
}

// How many occupied tiles point north, east, south and west.
fn arrows(engine: Engine) -> List<Size> {
  occupied = tile_codes(engine).map(bits => TileCode { bits }).filter(code => code.is_occupied())
  Side.all.map(side => occupied.count(code => code.arrow() == Int(side)))
}

test "a spring on a tile that's aimed east sends its grains south, west, north and east" {
  var engine = grow([:aim(:stroke(east(0), east(0), 1), :east)])
  expect inspect(engine, east(0))
    == Reading { order: :clockwise, arrow: :east, sent: [0, 0, 0, 0], grain: none, aim: :east }
  expect ledger(engine) == (0, 0, 0)

  obey(edit engine, spring_at(0, :jade, 0))
  for (x, y) in [(240, 150), (240, 151), (239, 150), (240, 149), (241, 150)] {
    expect not code_at(engine, Place { x, y }).is_occupied()
    carry_out(edit engine, :top_up(1))
    expect code_at(engine, Place { x, y }).is_occupied()
  }

  expect inspect(engine, east(0))
    == Reading { order: :clockwise, arrow: :east, sent: [1, 1, 1, 1], grain: :jade, aim: :east }
}

test "a square that's aimed east grows the unaimed mosaic, turned a quarter clockwise" {
  set_time_limit(120s)
  unaimed = grow([spring_at(0, :jade, 1000)])
  aimed = grow(aim_columns(-20, 20, :east) + [spring_at(0, :jade, 1000)])
  expect inspect(aimed, east(0)) is some(reading)
    and reading.arrow == :east
    and reading.sent == [636, 636, 636, 636]
  expect arrows(aimed) == [212, 291, 258, 239] and arrows(unaimed) == [291, 258, 239, 212]

  for x in -20..=20 {
    for y in -20..=20 {
      plain = inspect(unaimed, Place { x: 240 + x, y: 150 + y }) else panic("it's open")
      turned = inspect(aimed, Place { x: 240 - y, y: 150 + x }) else panic("it's open")
      expect turned.grain == plain.grain and Int(turned.arrow) == (Int(plain.arrow) + 1) % 4
      expect turned.sent == plain.sent[3..] + plain.sent[..3]
    }
  }
}

fn expect_half_south_mosaic(engine: Engine) {
  expect inspect(engine, east(0)) is some(reading)
    and reading.arrow == :west
    and reading.sent == [630, 631, 631, 631]
  expect arrows(engine) == [271, 250, 250, 229]
}

test "a square whose west half is aimed south grows its own lace, and again after Start over" {
  set_time_limit(120s)
  var engine = grow(aim_columns(-20, -1, :south) + [spring_at(0, :jade, 1000)])
  expect_half_south_mosaic(engine)
  first = copy engine.mosaic
  carry_out(edit engine, :sweep)
  expect have_same_tiles(engine, first)
}

test "a file holds the aims, whether it's kept before the first grain or after the last" {
  set_time_limit(120s)
  var engine = opened(file_named("Bare", grow(aim_columns(-20, -1, :south))))
  carry_out(edit engine, spring_at(0, :jade, 1000))
  expect_half_south_mosaic(engine)

  var elsewhere = opened(file_named("Finished", engine))
  carry_out(edit elsewhere, :sweep)
  expect have_same_tiles(elsewhere, engine.mosaic)
}

test "aiming north over a mosaic says that 709 arrows wait, even from a file, and turns none" {
  set_time_limit(120s)
  var unaimed = grow([spring_at(0, :jade, 1000)])
  var aimed =
    opened(file_named("North", grow([spring_at(0, :jade, 1000)] + aim_columns(-20, 20, :north))))
  expect aimed.mosaic.floor.turnstiles.count(turnstile => turnstile.is_aim_waiting) == 709
  expect arrows(aimed) == arrows(unaimed)

  // Every round ends on the way to 3,000 grains, and nothing is left to tell the two apart.
  carry_out(edit unaimed, :top_up(2000))
  carry_out(edit aimed, :top_up(2000))
  expect have_same_tiles(aimed, unaimed.mosaic)
}

test "aims don't show in a floor's picture, where the floor is bare" {
  seen = preview_of(file_named("Bare", grow(aim_columns(0, 1, :west))))
  expect seen.thumbnail.pixels.all(pixel => pixel == 0)
}
