// Reads a plan in which # is a wall, and writes it back with a letter for each enclosure.
fn lettered(plan: Str) -> Text {
  rows = plan.lines()
  grid = Grid { width: rows[0].size, height: rows.size }
  enclosures = Enclosures(grid, rows.join("").bytes.map(mark => mark == '#'))
  var seen = List<Int>(), letters = ""
  for tile, label in enclosures.labels {
    if tile > 0 and tile % grid.width == 0 { letters.push('\n') }
    if enclosures.is_open(tile) and not seen.has(label) { seen.push(label) }
    letters.push(if seen.find(label) is some(k) { "abcdef"[k] } else { '#' })
  }

  letters
}

test "a diagonal wall is tight, and a winding passage is one enclosure" {
  plan = """
    ###########
    #..#..#...#
    #.#.#.#.#.#
    ##..#...#.#
    ###########
    """
  expect lettered(plan) == """
    ###########
    #aa#bb#bbb#
    #a#c#b#b#b#
    ##cc#bbb#b#
    ###########
    """
}

test "a bare floor is one enclosure inside its rim" {
  enclosures = Enclosures.bare(Grid { width: 5, height: 4 })
  open = List.filled_by(20, tile => tile).filter(tile => enclosures.is_open(tile))
  expect open == [6, 7, 8, 11, 12, 13]
  expect open.all(tile => enclosures.labels[tile] == 6)
}
