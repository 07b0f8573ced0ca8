// All that the picture needs to know about a tile, packed into one word for the GPU.
import ./floor { Floor }
import ./glaze { Glaze }
import ./grid { Side }
import ./turnstile { Order }

pub data TileCode { bits: u32 }

pub fn TileCode.new(
  arrow: Side,
  painted: Order,
  is_wall: Bool,
  grain: Glaze?,
  territory: Glaze,
  aim: Side = :north,
) -> TileCode {
  claim result.arrow() == Int(arrow) and result.order() == Int(painted) and result.aim() == Int(aim)
  claim result.is_wall() == is_wall and result.is_occupied() == (grain is not none)
  claim if grain is some(glaze) {
    result.grain() == Int(glaze) and result.territory() == Int(territory)
  }

  var bits = u32(Int(arrow)) | (u32(Int(painted)) << 2) | (u32(Int(is_wall)) << 5)
  bits |= u32(Int(aim)) << 13
  if grain is some(glaze) {
    bits |= (1 << 6) | (u32(Int(glaze)) << 7) | (u32(Int(territory)) << 10)
  }

  TileCode { bits }
}

pub inline fn TileCode.at(floor: Floor, tile: Size) -> TileCode {
  turnstile = floor.turnstiles[tile]
  is_wall = floor.seats.enclosures.walls[tile]
  TileCode(
    turnstile.arrow(),
    turnstile.painted,
    is_wall,
    floor.seats.grains[tile],
    floor.territories[tile],
    aim: turnstile.aim,
  )
}

// A Side, an Order or a Glaze comes back as its number, which a shader uses as an index.
pub inline fn TileCode.arrow(self) -> u32 { @bits & 3 }
pub inline fn TileCode.order(self) -> u32 { (@bits >> 2) & 7 }
pub inline fn TileCode.is_wall(self) -> Bool { (@bits >> 5) & 1 == 1 }
pub inline fn TileCode.is_occupied(self) -> Bool { (@bits >> 6) & 1 == 1 }
pub inline fn TileCode.grain(self) -> u32 { (@bits >> 7) & 7 }
pub inline fn TileCode.territory(self) -> u32 { (@bits >> 10) & 7 }
pub inline fn TileCode.aim(self) -> u32 { (@bits >> 13) & 3 }
