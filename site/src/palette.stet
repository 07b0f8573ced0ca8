// The colors of the picture, as amounts of light.
import shading { Rgb, srgb }
import ./glaze { Glaze }
import ./grid { Side }
import ./turnstile { Order }

pub const void = srgb(0x07080c)
pub const grout = srgb(0x090a10)
pub const brass = srgb(0xb8935a)
pub const gold = srgb(0xffd98a)

// The paint that shows a turning order on the floor, as 0xrrggbb. Clockwise is the bare slate.
pub table paint_hex(order: Order) -> u32 {
  :clockwise        => 0x8794c4
  :counterclockwise => 0x4fd6c8
  :zigzag           => 0xf07ab0
  :shuttle          => 0xa6dc5a
  :wide             => 0xffa24a
  :tall             => 0xb48aff
  :falling          => 0x55b4ff
}

// The color that shows an aim while Aim is in hand. North is no aim, so it's the bare slate too.
pub table aim_hex(side: Side) -> u32 {
  :north => 0x8794c4
  :east  => 0xff7a45
  :south => 0x3fe0a0
  :west  => 0xe070ff
}

// A ramp is four shades, one for each way that an arrow can point. The glazes' come first, and then
// these two, which no spring has.
pub const pigment_ramp: u32 = 6
pub const lace_ramp: u32 = 7

const ramps: List<[u32; 4]> = Glaze.all.map(glaze => [
  glaze.north,
  glaze.east,
  glaze.south,
  glaze.west,
]) + [[0x1a1850, 0xd6304f, 0x1fb5b0, 0xffe7a0], [0x0c1230, 0x16224e, 0xd9d2bd, 0xfdf8e8]]

// These have room for every number that fits in a TileCode, so a shader needs no guard to read
// them.
const paints: List<Rgb> = List.filled_by(8, k => srgb(paint_hex(Order.all[k % Order.all.size])))
const aims: List<Rgb> = Side.all.map(side => srgb(aim_hex(side)))
const shades: List<Rgb> = List.filled_by(32, k => srgb(ramps[k / 4][k % 4]))

expect ramps.size == 8 and Glaze.all.size == Int(pigment_ramp)

pub fn paint(order: u32) -> Rgb { paints[order & 7] }
pub fn aim(side: u32) -> Rgb { aims[side & 3] }
pub fn shade(ramp: u32, arrow: u32) -> Rgb { shades[(ramp & 7) * 4 + (arrow & 3)] }

// A shade at any `tone` from 0.0 (north) to 3.0 (west). A tile that changes goes by way of the
// shades in between, since a straight fade from dark to pale would look gray.
pub fn shade_at(ramp: u32, tone: F32) -> Rgb {
  darker = u32(tone.to_int_clamped(0, 2))
  shade(ramp, darker).mix(shade(ramp, darker + 1), tone - F32(darker))
}

// The color of a grain itself.
pub fn bead(glaze: u32) -> Rgb { shade_at(glaze, 1.5) }
