// A plain model of starting over is a collector who never sweeps. She takes a new plain mosaic with
// the same walls, paint and aims, and works through her notes by hand. Like that mosaic, she calls
// none of the code that she checks.
import ./grid { Grid, Place }
import ./mosaic { Mosaic, Patience, Spring }
import ./moves { Move, play }
import ./plain { PlainMosaic, expect_alike }

type Chore = place(Spring) | top_up(Size)

// `wait` is how many beats went by since the note before it.
data Note { wait: Int, chore: Chore }

// `waited` is how many beats have gone by since the last note that's done. `stir` is the beat at
// which she last cut a count toward being stuck short, by a stroke that changed nothing.
type Collector {
  plain: PlainMosaic,
  notes: List<Note> = [],
  done: Int = 0,
  waited: Int = 0,
  stir: Int = 0,
}

// Makes each move on a real mosaic and on a collector's, and compares them after every one.
pub fn play_on_both(grid: Grid, moves: [Move], patience: Patience = 100_000) {
  var mosaic = Mosaic(grid, patience: patience)
  var collector = Collector { plain: PlainMosaic(grid, patience: patience) }
  for move in moves {
    play(edit mosaic, [move])
    collector.make(move)
    expect_alike(mosaic, collector.plain)
  }
}

fn Collector.make(edit self, move: Move) {
  match move {
    :spring(spot, glaze, measure) => @note(:place(Spring { place: spot.place(), glaze, measure }))
    :late_spring(spot, glaze, measure, opens_at) =>
      @note(:place(Spring { place: spot.place(), glaze, measure, opens_at }))
    :top_up(grains) => @note(:top_up(grains))
    :run(beats) => for _ in 0..beats { @watch_a_beat() }
    :finish => while not @plain.is_still() and not @plain.is_stuck() { @watch_a_beat() }
    :start_over => (@plain, @done, @waited) = (@plain.bare_copy(), 0, 0)
    :wall(_) | :erase(_) | :paint(_, _) | :aim(_, _) => @make_stroke(move)
  }

  @follow_notes()
}

fn Collector.note(edit self, chore: Chore) {
  // A spring can't be placed on a wall, so there's nothing to note.
  if chore is :place(spring) and not @plain.is_open(spring.place) { return }
  if @done < @notes.size { @notes[@done].wait -= @waited }
  @notes.insert(@done, Note { wait: @waited, chore })
}

fn Collector.make_stroke(edit self, move: Move) {
  before = (@plain.bare_copy(), @notes.size)
  if @plain.is_counting() { @stir = @plain.beats }
  match move {
    :wall(patch) => @plain.build_walls(patch.places())
    :erase(patch) => @plain.erase(patch.places())
    :paint(patch, order) => @plain.paint(patch.places(), order)
    :aim(patch, side) => if @plain.aim(patch.places(), side) { @stir = 0 }
    else => panic("that's no stroke")
  }

  if move is :wall(patch) | :erase(patch) { @cross_out(patch.places()) }
  if before != (@plain.bare_copy(), @notes.size) { @stir = 0 }
}

fn Collector.watch_a_beat(edit self) {
  if @plain.is_still() or @plain.is_stuck() { return }
  @plain.beat()
  @waited += 1
  @follow_notes()
}

fn Collector.follow_notes(edit self) {
  while @done < @notes.size and (@waited == @notes[@done].wait or @plain.is_still()) {
    match @notes[@done].chore {
      :place(spring) => @plain.place_spring(spring)
      :top_up(grains) => @plain.top_up(grains)
    }

    (@done, @waited) = (@done + 1, 0)
  }

  // She doesn't give up on a floor until she's past all that she did to it last time.
  if @done < @notes.size or @plain.beats <= @stir { @plain.count_afresh() }
}

// When a note is crossed out, its wait is added to the next one's.
fn Collector.cross_out(edit self, places: [Place]) {
  for k in reverse 0..@notes.size {
    :place(spring) = copy @notes[k].chore else continue
    if not places.has(spring.place) { continue }
    wait = @notes.remove(k).wait
    if k < @notes.size { @notes[k].wait += wait }
    if k == @done - 1 { @waited += wait }
    if k < @done { @done -= 1 }
  }
}
