// A floor as a file, which is how it's both kept and traded. The file is a signature, a CRC-32 of
// the rest, and then its Contents.
import bytes { Bytes }
import crc
import cursor { Cursor }
import leb128
import ./breach { Breach }
import ./diary { Entry }
import ./enclosures
import ./faces { Coloring }
import ./floor { Tile }
import ./glaze { Glaze }
import ./grid { Grid, Side, floor_grid }
import ./mosaic { Mosaic, Progress, Spring }
import ./turnstile { Order, Parts, Turnstile }

pub const extension = ".floor"
pub const media_type = "application/octet-stream"

const signature = "Turnstiles floor\n"
const header_size = signature.size + 4

// The checksum only catches accidents, so a file could hold any figures. These limits are far
// beyond what pouring reaches. The first two leave room to count on, and the last keeps the page
// answering.
const largest_count = 1_000_000_000_000_000
const largest_top_up = 1_000_000_000
pub const most_parts = 50_000

// No floor within those limits takes more.
pub const largest_file = 10_000_000

pub data Kept { name: Text, coloring: Coloring, mosaic: Mosaic }

// The tiles are packed by hand, since as records they'd take several megabytes.
data Contents is Bytes { name: Text, coloring: Coloring, tiles: List<u8>, progress: Progress }

pub type Refusal = empty | not_a_floor | damaged | beyond_limits | broken(Breach)

pub fn Refusal.reason(self) -> Text {
  match self {
    :empty => "The file is empty."
    :not_a_floor => "The file isn't a floor."
    :damaged => "The file is damaged."
    :beyond_limits => "The floor holds more than this page can keep track of."
    :broken(breach) => "The floor breaks the rules: {breach.detail}."
  }
}

// A file is handed out only once it has been read back, so a bad one never replaces a good one.
pub fn write(kept: Kept) -> List<u8> fails Refusal {
  claim if succeeds {
    read(result, grid: kept.mosaic.floor.grid()) returns again and again == kept
  }

  file = sealed(contents_of(kept))
  if read(file, grid: kept.mosaic.floor.grid()) != kept { fail :damaged }
  file
}

pub fn read(file: [u8], grid: Grid = floor_grid) -> Kept fails Refusal {
  claim never panics except [enclosures.spread]
  claim if succeeds { result.mosaic.floor.grid() == grid }

  contents = unsealed(file)
  if not is_within_limits(contents.progress) { fail :beyond_limits }
  mosaic = Mosaic.restored(grid, unpacked(contents.tiles, grid.size()), contents.progress) catch e {
    match e {
      Breach(breach) => fail :broken(breach)
      Refusal(refusal) => fail refusal
      cursor.Error(_) => fail :damaged
    }
  }

  Kept { name: contents.name, coloring: contents.coloring, mosaic }
}

pub fn renamed(file: [u8], name: Str) -> List<u8> fails Refusal {
  sealed(Contents { ..unsealed(file), name })
}

fn contents_of(kept: Kept) -> Contents {
  Contents {
    name: kept.name,
    coloring: kept.coloring,
    tiles: packed(kept.mosaic.floor.tiles()),
    progress: kept.mosaic.progress(),
  }
}

fn sealed(contents: Contents) -> List<u8> {
  body = bytes.encode(contents)
  var file = concat([signature])
  file.put_le32(crc.crc32(0, body))
  file.extend(body)
  file
}

fn unsealed(file: [u8]) -> Contents fails Refusal {
  if file.is_empty() { fail :empty }
  if not file.starts_with(signature) or file.size > largest_file { fail :not_a_floor }
  checksum = file.le32(signature.size) else fail :damaged
  if checksum != crc.crc32(0, file[header_size..]) { fail :damaged }
  bytes.try_decode<Contents>(file[header_size..]) else fail :damaged
}

// ## Limits

fn is_within_limits(progress: Progress) -> Bool {
  Progress { travelers, springs, past, ahead, .. } = progress
  travelers.size + springs.size + past.size + ahead.size <= most_parts
    and are_countable([progress.now, progress.beats, progress.fruitless_beats, progress.stirred_at])
    and travelers.all(grain => are_countable([grain.steps]))
    and springs.all(is_spring_within_limits)
    and past.all(is_entry_within_limits)
    and ahead.all(is_entry_within_limits)
}

fn is_spring_within_limits(spring: Spring) -> Bool {
  are_countable([spring.measure, spring.opens_at])
}

fn is_entry_within_limits(entry: Entry) -> Bool {
  are_countable([entry.time]) and match entry.deed {
    :place_spring(spring) => is_spring_within_limits(spring)
    :top_up(grains) => grains <= largest_top_up
  }
}

fn are_countable(counts: [Size]) -> Bool { counts.all(count => count <= largest_count) }

// ## Tiles
// A tile is written as these, in this order:
//
//   a byte of ground      always
//   a byte for its aim    if it has one other than north
//   a byte of state       if it has a grain, since no grain has passed a vacant tile
//   a byte of turns       likewise
//   four varints          likewise, for the counts sent north, east, south and west
//
// An order, a glaze or a side is written as its number. `grain` is 0 for none, and otherwise one
// more than its glaze's. `has_aim`, `is_aim_waiting` and `start` are 0 on a floor that was never
// aimed, so files from before there were aims read the same.

type Byte = ground | state | turns

table Field      | byte: Byte | lowest_bit: u8 | bits: u8 {
  painted        | :ground    | 0              | 3
  is_wall        | :ground    | 3              | 1
  grain          | :ground    | 4              | 3
  has_aim        | :ground    | 7              | 1
  territory      | :state     | 0              | 3
  order          | :state     | 3              | 4
  is_aim_waiting | :state     | 7              | 1
  turn           | :turns     | 0              | 4
  start          | :turns     | 4              | 4
}

// Each field fits in its byte, and no two share a bit.
claim every a: Field {
  a.lowest_bit + a.bits <= 8 and every b: Field {
    if a != b and a.byte == b.byte and a.lowest_bit <= b.lowest_bit {
      a.lowest_bit + a.bits <= b.lowest_bit
    }
  }
}

// A byte that has this value in the field, and zeros elsewhere.
inline fn Field.holding(self, value: Int) -> Int { value << @lowest_bit }

inline fn Field.read(self, byte: Int) -> Int { (byte >> @lowest_bit) & ((1 << @bits) - 1) }

fn packed(tiles: [Tile]) -> List<u8> {
  var out = List<u8>()
  for tile in tiles { write_tile(edit out, tile) }
  out
}

fn write_tile(edit out: List<u8>, tile: Tile) {
  Parts { order, painted, aim, is_aim_waiting, start, turn, counts } = tile.turnstile.parts()
  has_aim = aim != :north
  ground = Field.painted.holding(Int(painted))
    | Field.is_wall.holding(Int(tile.is_wall))
    | Field.grain.holding(tile.grain.map(glaze => Int(glaze) + 1) else 0)
    | Field.has_aim.holding(Int(has_aim))
  out.push(u8(ground))
  if has_aim { out.push(u8(Int(aim))) }
  if tile.grain is none { return }

  state = Field.territory.holding(Int(tile.territory))
    | Field.order.holding(Int(order))
    | Field.is_aim_waiting.holding(Int(is_aim_waiting))
  turns = Field.turn.holding(turn) | Field.start.holding(start)
  out.push(u8(state))
  out.push(u8(turns))
  for count in counts { leb128.put(edit out, u64(count)) }
}

fn unpacked(packing: [u8], count: Size) -> List<Tile> fails Refusal | Breach | cursor.Error {
  claim if succeeds { result.size == count }

  var input = cursor.new(packing), tiles = List<Tile>()
  for _ in 0..count { tiles.push(read_tile(edit input)) }
  if not input.is_at_end() { fail Refusal.damaged }
  tiles
}

fn read_tile(edit input: Cursor) -> Tile fails Refusal | Breach | cursor.Error {
  ground = input.u8()
  (painted, is_wall) =
    (numbered(Order.all, Field.painted.read(ground)), Field.is_wall.read(ground) == 1)
  aim = if Field.has_aim.read(ground) == 1 { numbered(Side.all, input.u8()) } else { Side.north }
  grain = Field.grain.read(ground)
  if grain == 0 {
    return Tile {
      is_wall,
      grain: none,
      territory: :cobalt,
      turnstile: Turnstile(painted, aim: aim),
    }
  }

  (state, turns) = (input.u8(), input.u8())
  var counts: [Int; 4] = [0; 4]
  for edit count in counts {
    count = input.varint_size()
    if count > largest_count { fail Refusal.beyond_limits }
  }

  Tile {
    is_wall,
    grain: numbered(Glaze.all, grain - 1),
    territory: numbered(Glaze.all, Field.territory.read(state)),
    turnstile: Turnstile.restored(Parts {
      order: numbered(Order.all, Field.order.read(state)),
      painted,
      aim,
      is_aim_waiting: Field.is_aim_waiting.read(state) == 1,
      start: u8(Field.start.read(turns)),
      turn: u8(Field.turn.read(turns)),
      counts,
    }),
  }
}

fn numbered<T: Copy>(cases: [T], number: Int) -> T fails Refusal {
  copy (cases.get(number) else fail :damaged)
}
