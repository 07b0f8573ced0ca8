test "running in many short spells gives the same mosaic as one long one" {
  var hasty = open(:one_spring), patient = open(:one_spring)
  _ = run(edit hasty, Work { beats: 6000, grains: 9999, steps: 9_999_999 })
  var left: Size = 6000
  while left > 0 {
    left -= run(edit patient, Work { beats: min(left, 70), grains: 5, steps: 900 }).beats
  }

  expect hasty.mosaic == patient.mosaic
}

test "a survey counts the grains, and the codes show where they settled" {
  var engine = open(:one_spring)
  expect run(edit engine, Work { beats: 999, grains: 5, steps: 999 }).grains == 5
  seen = survey(engine)
  expect (seen.poured, seen.settled, seen.travelers.size) == (5, 4, 1)
  expect seen.extent == Area { left: 239, top: 150, right: 241, bottom: 151 }

  codes = tile_codes(engine).map(bits => TileCode { bits })
  expect codes.count(code => code.is_occupied()) == 4 and codes[151 * 481 + 240].is_occupied()
  expect codes.count(code => code.is_wall()) == 2 * 481 + 2 * 299
}
