fn label_under(mosaic: Mosaic, spring: Spring) -> Int {
  mosaic.floor.seats.enclosures.labels[spring.place.y * floor_grid.width + spring.place.x]
}

test "every spring of every scene lands on the open floor" {
  counts = Scene.all.map(scene => scene.lay_out().springs.size)
  expect counts == [4, 25, 19, 9, 17, 3, 5, 6, 1, 0]
}

test "each spring of the rose window has a pane to itself, and enough to fill it" {
  mosaic = Scene.rose_window.lay_out()
  expect Set.of(mosaic.springs.map(spring => label_under(mosaic, spring))).size == 25
  for spring in mosaic.springs {
    expect mosaic.floor.seats.enclosures.labels.count(label => label == label_under(mosaic, spring))
      < spring.measure
  }
}

test "no spring waits for more grains than the earlier ones will pour" {
  springs = Scene.all[each(0..Scene.all.size)].lay_out().springs
  for spring in springs {
    earlier = springs.filter(other => other.opens_at < spring.opens_at)
    expect spring.opens_at <= earlier.sum(other => other.measure)
  }
}

expect Scene.four_springs.next_on_tour() == :rose_window
expect Scene.one_spring.next_on_tour() == :four_springs
