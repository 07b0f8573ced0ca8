// How springs pour and stop. Mosaic's other tests are in stuck, starting_over, restoring and
// against_plain.
import ./moves { Move, column, east, play, run_to_end, small, tally, west }

test "a spring stops when its enclosure is full, while its neighbor pours its whole measure" {
  var mosaic = Mosaic(small)
  mosaic.build_walls(column(4))
  mosaic.place_spring(Spring { place: west, glaze: :jade, measure: 30 })
  mosaic.place_spring(Spring { place: east, glaze: :madder, measure: 30 })
  run_to_end(edit mosaic)
  expect tally(mosaic) == [(21, :full), (30, :dry)]
  expect mosaic.floor.seats.settled == 51

  mosaic.erase([Place { x: 4, y: 1 }])
  run_to_end(edit mosaic)
  expect tally(mosaic) == [(30, :dry), (30, :dry)]
}

test "springs that pour at once share an enclosure evenly, and leave no grain over" {
  var mosaic = Mosaic(Grid { width: 14, height: 9 })
  for place in [west, east, Place { x: 6, y: 1 }] {
    mosaic.place_spring(Spring { place, glaze: :jade, measure: 1000 })
  }

  run_to_end(edit mosaic)
  expect tally(mosaic) == [(28, :full), (28, :full), (28, :full)]
  expect mosaic.floor.travelers.is_empty()
}

test "a spring can wait its turn, and topping up opens it" {
  var mosaic = Mosaic(small)
  mosaic.place_spring(Spring { place: west, glaze: :jade, measure: 10 })
  mosaic.place_spring(Spring { place: east, glaze: :madder, measure: 8, opens_at: 11 })
  run_to_end(edit mosaic)
  expect tally(mosaic) == [(10, :dry), (0, :waiting)]

  mosaic.top_up(5)
  run_to_end(edit mosaic)
  expect tally(mosaic) == [(15, :dry), (13, :dry)]
}

test "dry springs don't slow the one that's pouring" {
  var mosaic = Mosaic(small)
  for place in column(7) {
    mosaic.place_spring(Spring { place, glaze: :jade, measure: 0 })
  }

  mosaic.place_spring(Spring { place: west, glaze: :madder, measure: 99 })
  for _ in 0..30 { mosaic.beat() }
  expect mosaic.floor.poured == 10
}

test "a spring holds back while 48 grains are traveling in its enclosure" {
  var mosaic = Mosaic(Grid { width: 41, height: 41 }), most = 0
  mosaic.place_spring(Spring { place: Place { x: 20, y: 20 }, glaze: :jade, measure: 1200 })
  while not mosaic.is_at_rest() {
    mosaic.beat()
    most = max(most, mosaic.floor.travelers.size)
  }

  expect most == 48 and tally(mosaic) == [(1200, :dry)]
}

test "a tile has one spring at most, and a wall or the rim has none" {
  var mosaic = Mosaic(small)
  mosaic.place_spring(Spring { place: west, glaze: :jade, measure: 1 })
  mosaic.place_spring(Spring { place: west, glaze: :madder, measure: 1 })
  expect mosaic.springs.map(spring => spring.glaze) == [:madder]

  mosaic.build_walls([west])
  for place in [west, Place { x: 0, y: 4 }, Place { x: -5, y: 99 }] {
    mosaic.place_spring(Spring { place, glaze: :jade, measure: 1 })
  }

  expect mosaic.springs.is_empty()
}

test "whatever is done along the way, each spring stops only when it has no vacant tile left" (
  moves: List<Move>,
) {
  var mosaic = Mosaic(small)
  for move in moves {
    play(edit mosaic, [move])

    // That's more than the floor can hold, so no spring runs dry.
    if move is :spring(_, _, _) | :late_spring(_, _, _, _) { mosaic.top_up(999) }
  }

  run_to_end(edit mosaic)
  opened = mosaic.springs.filter(spring => spring.opens_at <= mosaic.floor.poured)
  seats = mosaic.floor.seats
  for tile in small.tiles_at(opened.map(spring => spring.place)) {
    for other, label in seats.enclosures.labels {
      expect label != seats.enclosures.labels[tile] or seats.grains[other] is not none
    }
  }
}

test "a stroke changes a tile by its paint, and not by the order that it has yet to finish" {
  var mosaic = Mosaic(small)
  play(edit mosaic, [:spring(:west, :jade, 2), :finish, :paint(:tile(:west), :falling)])
  expect not mosaic.is_changed_by(:paint(:falling), [west])
  expect mosaic.is_changed_by(:paint(:clockwise), [west])
}
