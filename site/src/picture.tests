fn arrows_taken_in_ten_seconds(churn: F64, frame_rate: Int) -> Int {
  var held_for = longest_hold, taken = 0
  for _ in 0..10 * frame_rate {
    if is_hold_over(edit held_for, 1.0 / F64(frame_rate), hold_at(churn)) { taken += 1 }
  }

  taken
}

test "slow arrows are taken on every frame, and fast ones less than twice a second" {
  frame_rate = each(10, 60, 144)
  expect arrows_taken_in_ten_seconds(1.0, frame_rate) == 10 * frame_rate
  expect 10 < arrows_taken_in_ten_seconds(each(4.0, 100_000.0), frame_rate) < 20
}
