import ./glaze { Glaze }
import ./grid { Side }

fn settled(arrow: Side, territory: Glaze) -> TileCode {
  TileCode(arrow, :clockwise, false, :jade, territory)
}

test "a face eases to its arrow, and holds it until it's told to take another" {
  var face = Face {}
  for _ in 0..60 { face.follow(settled(:west, :madder), true, 20, 1.0 / 60.0) }
  for _ in 0..60 { face.follow(settled(:east, :madder), false, 20, 1.0 / 60.0) }
  face.glaze(Style {})
  expect (face.angle - 0.75 * tau).abs() < 0.01
  expect (face.flat_color().g - shading.srgb(Glaze.madder.west).g).abs() < 0.01
}

test "a seam runs where a territory meets another or a wall, but not the bare floor" {
  bare = TileCode(:north, :clockwise, false, none, :cobalt)
  expect has_border(settled(:north, :jade), settled(:north, :madder))
  expect has_border(settled(:north, :jade), TileCode(:north, :clockwise, true, none, :cobalt))
  expect not has_border(settled(:north, :jade), settled(:east, :jade))
  expect not has_border(settled(:north, :jade), bare)
    and not has_border(bare, settled(:north, :jade))
}
