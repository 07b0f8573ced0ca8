import ./grid { Side }

test "a large arrow points the way of the aim, with barbs at its head and none at its tail" {
  side = each(Side.east, Side.south, Side.west)
  face = Face { aim: u32(Int(side)) }
  (along, across) = (vec2(F32(side.dx), F32(side.dy)), vec2(F32(side.dy), F32(side.dx)))

  // It spans 16 tiles when each is 2 pixels wide.
  for (distance, is_inked) in [(F32(3.4), true), (F32(-3.4), false)] {
    at = vec2(24, 40) + along * distance + across * 2.2
    expect (with_signs(shading.black, face, at, 0.5, 2).g > 0.1) == is_inked
  }
}
