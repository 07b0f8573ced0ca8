// Taking a Mosaic apart, and putting it together.
import ./breach { Breach }
import ./floor { Tile }
import ./grid { Place }
import ./mosaic { Mosaic, Progress, Spring }
import ./moves { Brief, Move, east, falling_everywhere, play, run_to_end, small, west }

test "whatever has been done, a mosaic is put together again just as it was" (
  patience: Brief,
  is_falling: Bool,
  moves: List<Move>,
) {
  var mosaic = Mosaic(small, patience: patience)
  for move in (if is_falling { falling_everywhere } else { [] }) + moves {
    play(edit mosaic, [move])
    expect Mosaic.restored(small, mosaic.floor.tiles(), mosaic.progress(), patience: patience)
      == mosaic
  }
}

// It has grains traveling, and two deeds each behind it and ahead.
fn half_regrown() -> Mosaic {
  var mosaic = Mosaic(small)
  mosaic.build_walls([Place { x: 6, y: 4 }])
  for place in [west, east] {
    mosaic.place_spring(Spring { place, glaze: :jade, measure: 20 })
    mosaic.beat()
    mosaic.top_up(5)
    run_to_end(edit mosaic)
  }

  mosaic.sweep()
  while mosaic.floor.poured < 20 { mosaic.beat() }
  mosaic
}

type Forgery =
  | extra_grain_poured
  | grain_taken_away
  | gap_in_rim
  | traveler_off_floor
  | traveler_from_off_floor
  | winner_from_vacant_tile
  | territory_of_no_grain
  | spring_on_wall
  | spring_on_spring
  | spring_to_come_on_rim
  | spring_past_measure
  | spring_to_come_has_poured
  | past_reversed
  | past_after_now
  | deed_overdue
  | deed_due
  | resting_with_more_to_come
  | counting_with_more_to_come

// Returns the rule that it has broken.
fn forge(forgery: Forgery, edit tiles: List<Tile>, edit progress: Progress) -> Breach {
  (spring, first_tile) = (progress.springs[0], 4 * 13 + 2)
  match forgery {
    :extra_grain_poured => progress.poured += 1
    :grain_taken_away => tiles[first_tile].grain = none
    :gap_in_rim => tiles[13].is_wall = false
    :traveler_off_floor => progress.travelers[0].tile = 13 * 9
    :traveler_from_off_floor => progress.travelers[0].came_from = 13 * 9
    :winner_from_vacant_tile =>
      (progress.travelers[0].has_won_tile, progress.travelers[0].came_from) = (true, 0)
    :territory_of_no_grain => tiles[first_tile].territory = :madder
    :spring_on_wall => progress.springs[0].place.x = 6
    :spring_on_spring => progress.springs.push(spring)
    :spring_to_come_on_rim =>
      progress.ahead[0].deed = :place_spring(Spring { ..spring, place: Place { x: 0, y: 4 } })
    :spring_past_measure => progress.springs[0].measure = 19
    :spring_to_come_has_poured => progress.ahead[0].deed = :place_spring(spring)
    :past_reversed => progress.past.reverse()
    :past_after_now => progress.now = 0
    :deed_overdue => progress.ahead[0].time = progress.now - 1
    :deed_due => progress.ahead[0].time = progress.now
    :resting_with_more_to_come => {
      progress.poured -= replace(edit progress.travelers, []).size
      progress.springs.clear()
    }
    :counting_with_more_to_come => progress.fruitless_beats = 1
  }

  match forgery {
    :extra_grain_poured | :grain_taken_away => :lost_grains
    :gap_in_rim => :open_rim
    :traveler_off_floor | :traveler_from_off_floor | :winner_from_vacant_tile => :stray_grain
    :territory_of_no_grain => :unpoured_glaze
    :spring_on_wall | :spring_on_spring | :spring_to_come_on_rim => :stray_spring
    :spring_past_measure | :spring_to_come_has_poured => :overdrawn_spring
    else => :muddled_record
  }
}

test "parts that break a rule aren't put together" {
  mosaic = half_regrown()
  var tiles = mosaic.floor.tiles(), progress = mosaic.progress()
  expect Mosaic.restored(small, tiles, progress) == mosaic

  broken = forge(Forgery.all[each(0..Forgery.all.size)], edit tiles, edit progress)
  expect Mosaic.restored(small, tiles, progress) fails broken
}
