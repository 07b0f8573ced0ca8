import ./grid { Grid }

test "a new wall divides the vacancies, and keeps the grain that it covers" {
  grid = Grid { width: 8, height: 3 }
  var seats = Seats(Enclosures.bare(grid))
  seats.settle(9, :jade)
  seats.settle(11, :madder)
  expect seats.vacancies_around(9) == 4

  var walls = copy seats.enclosures.walls
  walls[11] = true
  seats.rebuild(Enclosures(grid, walls))
  expect [9, 11, 14].map(tile => seats.vacancies_around(tile)) == [1, 0, 3]
  expect seats.settled == 2 and seats.grains[11] == :madder
}
