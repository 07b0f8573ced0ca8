import random
import ./grid { Place }

const small = Grid { width: 9, height: 7 }

fn row(y: Int) -> List<Place> { List.filled_by(9, x => Place { x, y }) }

fn pour(edit mosaic: Mosaic, beats: Int) {
  for _ in 0..beats { mosaic.beat() }
}

// It has a little of everything: each order, each glaze, a wall over grains, tiles that have yet to
// take up their paint, traveling grains, and deeds both behind it and ahead.
fn sample() -> Kept {
  var mosaic = Mosaic(small)
  for k, order in Order.all { mosaic.paint([Place { x: k + 1, y: 3 }], order) }
  for k, glaze in Glaze.all {
    mosaic.place_spring(Spring { place: Place { x: k + 1, y: 3 }, glaze, measure: 4 })
    pour(edit mosaic, 12)
  }

  mosaic.top_up(1)
  mosaic.sweep()
  pour(edit mosaic, 67)
  mosaic.paint(row(2), :zigzag)
  mosaic.build_walls([Place { x: 2, y: 4 }])
  Kept { name: "Sample", coloring: :lace, mosaic }
}

fn meddle(edit mosaic: Mosaic, edit dice: random.Rng) {
  place = Place { x: dice.below(9), y: dice.below(7) }
  match dice.below(10) {
    0 | 1 => mosaic.place_spring(Spring {
      place,
      glaze: Glaze.all[dice.below(6)],
      measure: dice.below(12),
      opens_at: dice.below(2) * dice.below(20),
    })
    2 => mosaic.top_up(dice.below(4))
    3 => mosaic.build_walls([place])
    4 => mosaic.erase(row(place.y)[place.x..])
    5 | 6 => mosaic.paint(row(place.y), Order.all[dice.below(7)])
    7 | 8 => mosaic.aim(row(place.y), Side.all[dice.below(4)])
    else => mosaic.sweep()
  }

  pour(edit mosaic, dice.below(25))
}

test "a floor that's written and read after every step goes on as one that never was" (seed: u32) {
  var dice = random.new(seed), original = Mosaic(small), reopened = Mosaic(small)
  for _ in 0..20 {
    var same_dice = copy dice
    meddle(edit original, edit dice)
    meddle(edit reopened, edit same_dice)
    coloring = Coloring.all[dice.below(4)]
    again = read(write(Kept { name: "Mine", coloring, mosaic: reopened }), grid: small)
    expect again == Kept { name: "Mine", coloring, mosaic: original }
    reopened = again.mosaic
  }
}

// People have files like this one, so it must always open.
const first_edition: [u8] = embed "golden/first_edition.floor"

test "a file from the first edition opens as the floor that it was" {
  expect read(first_edition, grid: small) == sample()
}

// It has aims on vacant tiles and occupied ones, both taken and waiting.
fn aimed(take kept: Kept) -> Kept {
  for y, side in [Side.west, :east, :south, :west, :east] { kept.mosaic.aim(row(y + 1), side) }
  pour(edit kept.mosaic, 12)
  kept.mosaic.aim(row(3)[4..], :west)
  kept
}

test "a floor from the first edition can be aimed, and until then is written just as it was" {
  kept = read(first_edition, grid: small)
  expect write(kept) == first_edition
  expect read(write(aimed(kept)), grid: small) == aimed(sample())

  turnstiles = aimed(kept).mosaic.floor.turnstiles
  expect turnstiles.any(turnstile => turnstile.is_aim_waiting)
  expect turnstiles.any(turnstile => turnstile.start != 0 and turnstile.turn != turnstile.start)
}

const aimed_edition: [u8] = embed "golden/aimed.floor"

test "a file that has aims opens, and is written again byte for byte" {
  expect read(aimed_edition, grid: small) == aimed(sample())
  expect write(aimed(sample())) == aimed_edition
}

test "renaming changes the name alone" {
  expect read(renamed(write(sample()), "Другой"), grid: small)
    == Kept { ..sample(), name: "Другой" }
}

test "what isn't a floor is refused as such" {
  expect read([]) fails :empty
  expect read(concat([[u8(0x89)], "PNG\r\n"])) fails :not_a_floor
}

test "a floor of another size is refused" {
  expect read(write(sample()), grid: each(floor_grid, Grid { width: 9, height: 6 })) fails :damaged
}

test "a file that's cut short, or has any one byte changed, is refused" {
  file = write(sample())
  for at in 1..file.size {
    refusal = if at < signature.size { Refusal.not_a_floor } else { :damaged }
    expect read(file[..at], grid: small) fails refusal

    var changed = copy file
    changed[at] ^= 1 << (at % 8)
    expect read(changed, grid: small) fails refusal
  }
}

// ## Forgeries, whose checksums are right

test "a file with more grains poured than are settled and traveling is refused" {
  var contents = contents_of(sample())
  contents.progress.poured += 1
  expect read(sealed(contents), grid: small) fails :broken(:lost_grains)
}

// The first tile inside the rim has a grain, and turns clockwise.
fn with_counts(turn: u8, counts: [u64]) -> List<u8> {
  var contents = contents_of(Kept { ..sample(), mosaic: Mosaic(small) })
  var tile: List<u8> = [0x10, 0, turn]
  for count in counts { leb128.put(edit tile, count) }
  contents.tiles = contents.tiles[..10] + tile + contents.tiles[11..]
  contents.progress.poured = 1
  sealed(contents)
}

test "a file with an ordinary tile whose counts differ by two is refused" {
  expect read(with_counts(1, [7, 8, 7, 7]), grid: small) succeeds
  expect read(with_counts(each(0, 1, 2, 3), [7, 9, 7, 7]), grid: small) fails :broken(
    :uneven_counts
  )

  // These differ by one, but the next grain goes east and would make it two.
  expect read(with_counts(0, [7, 8, 7, 7]), grid: small) fails :broken(:uneven_counts)
}

test "a file with an aim that's no side, or a round that would make the counts uneven, is refused" {
  expect read(with_counts(0x12, [7, 7, 8, 7]), grid: small) succeeds
  expect read(with_counts(each(0x02, 0x22, 0x32, 0xf2), [7, 7, 8, 7]), grid: small) fails :broken(
    :uneven_counts
  )

  var contents = contents_of(Kept { ..sample(), mosaic: Mosaic(small) })
  contents.tiles = contents.tiles[..10] + [u8(0x80), 3] + contents.tiles[11..]
  expect read(sealed(contents), grid: small).mosaic.floor.turnstiles[10].arrow() == :west
  contents.tiles[11] = 4
  expect read(sealed(contents), grid: small) fails :damaged
}

test "a file with a figure that would overflow as it counted on is refused" {
  expect read(with_counts(0, [u64(1) << 56; 4]), grid: small) fails :beyond_limits

  var contents = contents_of(sample())
  edit progress = contents.progress
  huge = Size.largest()
  match each(0..7) {
    0 => progress.beats = huge
    1 => progress.now = huge
    2 => progress.travelers[0].steps = huge
    3 => progress.springs[0].measure = huge
    4 => progress.ahead.push(Entry { time: huge, deed: :top_up(1) })
    5 => progress.past[0].deed = :top_up(largest_count)
    else => progress.past[0].deed =
      :place_spring(Spring { place: Place { x: 1, y: 1 }, glaze: :jade, measure: huge })
  }

  expect read(sealed(contents), grid: small) fails :beyond_limits
}

test "a record of 50,000 deeds is written, and a longer one is refused before it's kept" {
  var mosaic = Mosaic(small)
  for _ in 0..50_000 { mosaic.top_up(1) }
  expect write(Kept { ..sample(), mosaic }) succeeds
  mosaic.top_up(1)
  expect write(Kept { ..sample(), mosaic }) fails :beyond_limits
}

fn expect_three_rules(mosaic: Mosaic) {
  tiles = mosaic.floor.tiles()
  expect mosaic.floor.poured
    == mosaic.floor.travelers.size + tiles.count(tile => tile.grain is not none)
  for tile in tiles.filter(tile => tile.turnstile.order.is_ordinary) {
    counts = tile.turnstile.counts.sorted()
    expect counts[3] - counts[0] <= 1
  }

  if tiles.all(tile => tile.is_wall or tile.grain is not none) {
    expect mosaic.springs.all(spring => mosaic.flow_of(spring) == :full)
  }
}

test "whatever a forger changes, the file is refused, or its floor keeps the rules as it goes on" (
  seed: u32,
) {
  var dice = random.new(seed)
  original = write(each(sample(), aimed(sample())))[header_size..]
  for _ in 0..100 {
    var body: List<u8> = copy original
    for _ in 0..=dice.below(2) {
      at = dice.below(body.size)
      body[at] = u8.wrap(
        if dice.below(2) == 0 { dice.below(256) } else { Int(body[at]) + 1 - 2 * dice.below(2) }
      )
    }

    var file = concat([signature])
    file.put_le32(crc.crc32(0, body))
    kept = read(file + body, grid: small) catch _ { continue }
    var mosaic = kept.mosaic
    pour(edit mosaic, 30)
    for _ in 0..3 {
      expect_three_rules(mosaic)
      meddle(edit mosaic, edit dice)
    }
  }
}
