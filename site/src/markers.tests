import ./floor { Grain }
import ./glaze { Glaze }
import ./mosaic { Spring }

test "a traveler slides from the middle of one tile to the middle of the next" {
  survey = Survey {
    travelers: [Grain { came_from: 2 * 481 + 7, tile: 3 * 481 + 7, source: 0, glaze: :jade }],
  }

  expect travelers(survey, 40, 0, 1)[0].at == vec2(7.5, 2.5)
  expect 2.6 < travelers(survey, 40, 0.5, 1)[0].at.y < 3.4
  expect travelers(survey, 40, 1, 1)[0].at == vec2(7.5, 3.5)
}

test "a traveler that's waiting keeps still" {
  grain = Grain {
    came_from: 2 * 481 + 7,
    tile: 3 * 481 + 7,
    source: 0,
    glaze: :jade,
    is_waiting: true,
  }

  expect travelers(Survey { travelers: [grain] }, 40, 0, 1)[0].at == vec2(7.5, 3.5)
}

test "every spring is drawn but one that's waiting, and only one that's pouring ripples" {
  springs_in_a_row = Flow.all.map(flow => {
    (Spring { place: Place { x: Int(flow), y: 2 }, glaze: :jade, measure: 1 }, flow)
  })

  drawn = springs(Survey { springs: springs_in_a_row }, 40)
  expect drawn.map(marker => (marker.at.x, marker.liveliness))
    == [(1.5, 1), (2.5, 0), (3.5, 0), (4.5, 0)]
}

// The marker of a spring that has stopped, as it covers the pixels along a line from its middle.
fn section(flow: Flow, glaze: Glaze, tile_size: F32, direction: Vec2) -> List<Rgba> {
  spring = Spring { place: Place { x: 7, y: 2 }, glaze, measure: 1 }
  marker = springs(Survey { springs: [(spring, flow)] }, tile_size)[0]
  List.filled_by(200, k => {
    marker.color_at(marker.at + direction * (F32(k) / tile_size), 1 / tile_size, 0)
  })
}

test "a spring that has stopped has a broad gold collar in a dark band, at any zoom" {
  pixels = section(
    each(Flow.dry, Flow.full),
    each(Glaze.jade, Glaze.porcelain),
    each(F32(0.7), F32(4), F32(6), F32(9), F32(13), F32(20), F32(120)),
    each(vec2(1, 0), vec2(0, -1), vec2(0.6, 0.8)),
  )

  edge = pixels.find_last_where(is_gold) else panic("it has no collar")
  expect edge >= 7 and pixels[..=edge].count(is_gold) >= 3
  expect pixels[edge..].count(color => color.a > 0.9 and color.r < 0.1) >= 2
}

fn is_gold(color: Rgba) -> Bool { color.a > 0.9 and color.r > 0.3 and color.r > color.b * 2 }

test "each tile that has a spring waiting or to come gets one faint marker" {
  at = List.filled_by(9, x => Spring { place: Place { x, y: 2 }, glaze: :jade, measure: 1 })
  survey = Survey {
    springs: Flow.all.map(flow => (at[Int(flow)], flow)),
    springs_to_come: [at[7], at[0], at[8], at[7]],
  }

  expect faint_springs(survey, 40).map(marker => marker.at.x) == [0.5, 7.5, 8.5]
}
