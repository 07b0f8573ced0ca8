import ./floor { Grain }

test "a traveler slides from the middle of one tile to the middle of the next" {
  survey = Survey { travelers: [Grain { came_from: 2 * 481 + 7, tile: 3 * 481 + 7, glaze: :jade }] }
  expect travelers(survey, 40, 0, 1)[0].at == vec2(7.5, 2.5)
  expect 2.6 < travelers(survey, 40, 0.5, 1)[0].at.y < 3.4
  expect travelers(survey, 40, 1, 1)[0].at == vec2(7.5, 3.5)
}
