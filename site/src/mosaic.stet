// A floor with its springs, which take turns to pour.
import ./breach { Breach }
import ./diary { Deed, Diary, Entry }
import ./floor { Floor, Grain, Tile }
import ./glaze { Glaze }
import ./grid { Grid, Place, Side }
import ./turnstile { Order }

const beats_between_grains = 3

// A spring holds back while this many grains are traveling in its enclosure. A larger crowd would
// finish no sooner, and would blur the pattern as it grew. Other springs' stragglers don't count,
// since they may never settle.
const largest_crowd = 48

// A spring pours until it has given its `measure` of grains. It may wait for the floor to hold
// `opens_at` grains first, so that one color can be poured after another.
pub data Spring { place: Place, glaze: Glaze, measure: Size, opens_at: Size = 0, poured: Size = 0 }

pub type Flow = waiting | pouring | stuck | dry | full

pub type Patience = Size where it > 0

const usual_long_journey = 100_000
const usual_patience = 100_000

// A grain that has taken `long_journey` steps is a straggler. Falling paint can trap one for good.
// `patience`, `fruitless_beats` and `stirred_at` are explained under "Getting stuck".
pub type Mosaic {
  pub readonly floor: Floor,
  pub readonly springs: List<Spring> = [],
  long_journey: Size,
  patience: Patience,
  diary: Diary = Diary(),
  next_spring: Size = 0,
  pub readonly beats: Size = 0,
  fruitless_beats: Size = 0,
  stirred_at: Size = 0,
}
  // No spring pours more than its measure.
  claim every spring in @springs { spring.poured <= spring.measure }
  // A tile has one spring at most. None is on a wall, and none will come again on one.
  claim every later, spring in @springs {
    every earlier in 0..later { @springs[earlier].place != spring.place }
  }
  claim every spring in @springs { is_open_at(spring.place, @floor) }
  claim every entry in @diary.past { fits(entry.deed, @floor) }
  claim every entry in @diary.ahead { fits(entry.deed, @floor) }
  // It's never stuck while something has yet to come again.
  claim @fruitless_beats == 0 or @diary.ahead.is_empty()

spec fn is_open_at(place: Place, floor: Floor) -> Bool {
  floor.grid().tile_at(place) is some(tile) and not floor.seats.enclosures.walls[tile]
}

spec fn fits(deed: Deed, floor: Floor) -> Bool {
  if deed is :place_spring(spring) {
    spring.poured == 0 and is_open_at(spring.place, floor)
  } else {
    true
  }
}

pub fn Mosaic.new(
  grid: Grid,
  long_journey: Size = usual_long_journey,
  patience: Patience = usual_patience,
) -> Mosaic {
  claim result.springs.is_empty() and result.diary.entries().is_empty()
  claim result.floor.poured == 0 and result.floor.grid() == grid

  Mosaic { floor: Floor(grid), long_journey, patience }
}

// ## Running

// One spring may pour, and then every traveler takes a step. Time stands still once it has stopped,
// so a wait there leaves no trace.
pub fn Mosaic.beat(edit self) {
  claim @diary.entries() == old @diary.entries()
  claim if old @has_stopped() { identical(self, old self) } else { @is_caught_up() }
  claim Floor.beat.calls.size == Int(not old @has_stopped())
  claim identical(@floor.seats.enclosures, old @floor.seats.enclosures)

  // One grain is poured at most, and only if a spring was said to be pouring.
  claim @floor.poured == old @floor.poured
    or (@floor.poured == old @floor.poured + 1
      and any spring in old @springs { (old self).flow_of(spring) == :pouring })

  // The springs have their chance at regular beats, and take it if nothing else can move.
  claim if not old @has_stopped() { @beats == old @beats + 1 }
  claim if old @beats % beats_between_grains == 0 and old @needs_a_grain() {
    @floor.poured == old @floor.poured + 1
  }

  // The springs count every grain that's poured, and no other.
  claim if old @diary.ahead.is_empty() {
    @springs.sum(spring => spring.poured) - (old @springs).sum(spring => spring.poured)
      == @floor.poured - old @floor.poured
  }

  // A beat is fruitless if nothing is poured or settled, and every step is from a falling tile.
  claim if not old @has_stopped() {
    is_fruitless = @floor.poured == old @floor.poured
      and @floor.seats.settled == old @floor.seats.settled
      and old @floor.are_all_falling()
    is_past_the_record = old @diary.ahead.is_empty() and old @beats >= old @stirred_at
    @fruitless_beats
      == if is_fruitless and is_past_the_record { old @fruitless_beats + 1 } else { 0 }
  }

  // A grain that's moving on any other turning order keeps the floor going.
  claim every grain in old @floor.travelers {
    if @is_stuck() and not old @is_stuck() and not (old @floor).is_filled_around(grain.tile) {
      (old @floor).turnstiles[grain.tile].order == :falling
    }
  }

  if @has_stopped() { return }
  figures = (@floor.poured, @floor.seats.settled)
  may_count = not @has_deed_or_stir_to_come() and @floor.are_all_falling()
  if @beats % beats_between_grains == 0 { @offer_turn() }
  @floor.beat()
  counts = may_count and figures == (@floor.poured, @floor.seats.settled)
  @fruitless_beats = if counts { @fruitless_beats + 1 } else { 0 }
  @beats += 1
  @diary.tick()
  @catch_up()
}

// Whether nothing more will happen until someone changes something.
pub fn Mosaic.has_stopped(self) -> Bool { @is_stuck() or @is_at_rest() }

// Does again each deed whose time has come. On a floor that has been changed, the pouring may come
// to rest before then, and the next deed follows at once.
fn Mosaic.catch_up(edit self) {
  claim @diary.entries() == old @diary.entries() and @is_caught_up()
  claim identical(@floor, old @floor) and @fruitless_beats == old @fruitless_beats
  claim if old @is_caught_up() { identical(self, old self) }

  while not @diary.ahead.is_empty() and (@diary.is_due() or @is_at_rest()) {
    @apply(@diary.take_next())
  }
}

// Springs that have stopped are passed over, so that they don't slow the rest.
fn Mosaic.offer_turn(edit self) {
  proved require not @is_stuck()
  claim identical(@diary, old @diary) and @beats == old @beats
  claim identical(@floor.seats, old @floor.seats)
    and identical(@floor.turnstiles, old @floor.turnstiles)
    and identical(@floor.territories, old @floor.territories)

  // A grain comes from a spring that's pouring, in its glaze and on its tile, and is counted there.
  claim if @floor.poured == old @floor.poured {
    identical(@floor, old @floor) and @springs == old @springs
  } else {
    any k, spring in old @springs {
      (old self).flow_of(spring) == :pouring
        and @springs
          == (old @springs).with_item_at(k, Spring { ..spring, poured: spring.poured + 1 })
        and @floor.grid().tile_at(spring.place) is some(tile)
        and @floor.travelers
          == old @floor.travelers
            + [Grain { tile, came_from: tile, source: tile, glaze: spring.glaze }]
    }
  }

  claim if old @needs_a_grain() { @floor.poured == old @floor.poured + 1 }

  // However many stragglers the others have, they never cost a spring its turn.
  spec first = old @next_spring % max(old @springs.size, 1)
  claim if (old @springs).get(first) is some(spring) and (old self).is_owed_a_grain(spring) {
    @springs[first].poured == spring.poured + 1
  }

  for tried in 0..@springs.size {
    invariant @springs == old @springs and identical(@floor, old @floor)
    invariant @next_spring % max(@springs.size, 1)
      == if first + tried < @springs.size { first + tried } else { first + tried - @springs.size }
    invariant every k, passed in @springs {
      if first <= k < first + tried or k < first + tried - @springs.size {
        @flow_of(passed) != :pouring
      }
    }

    number = @next_spring % @springs.size
    @next_spring = number + 1
    edit spring = @springs[number]
    if spring.poured >= spring.measure or @floor.poured < spring.opens_at { continue }
    tile = @floor.grid().tile_at(spring.place) else continue
    if @floor.seats.vacancies_around(tile) == 0 { continue }

    is_crowded = @floor.crowd_at(tile, @long_journey) >= largest_crowd
    if not is_crowded and @floor.pour(tile, spring.glaze) { spring.poured += 1 }
    return
  }
}

// A spring is pouring, and no traveler can move.
spec fn Mosaic.needs_a_grain(self) -> Bool {
  (any spring in @springs { @flow_of(spring) == :pouring })
    and every grain in @floor.travelers { @floor.is_filled_around(grain.tile) }
}

// It's pouring, and all that's traveling is other springs' stragglers.
spec fn Mosaic.is_owed_a_grain(self, spring: Spring) -> Bool {
  @flow_of(spring) == :pouring and every grain in @floor.travelers {
    grain.steps >= @long_journey and @floor.grid().tile_at(spring.place) != grain.source
  }
}

// Nothing is due, and the floor doesn't rest while something has yet to come again.
spec fn Mosaic.is_caught_up(self) -> Bool {
  @diary.ahead.is_empty() or (@diary.ahead[0].time > @diary.now and not @is_at_rest())
}

pub fn Mosaic.flow_of(self, spring: Spring) -> Flow {
  spec has_room = @floor.grid().tile_at(spring.place) is some(t) and @floor.has_room_at(t)
  claim (result == :full) == not has_room
  claim (result == :dry) == (has_room and spring.poured >= spring.measure)
  claim (result == :pouring) == (has_room and @is_willing(spring) and not @is_stuck())
  claim (result == :stuck) == (has_room and @is_willing(spring) and @is_stuck())

  tile = @floor.grid().tile_at(spring.place) else return :full
  if not @floor.has_room_at(tile) { return :full }
  if spring.poured >= spring.measure { return :dry }
  if @floor.poured < spring.opens_at { return :waiting }
  if @is_stuck() { :stuck } else { :pouring }
}

// Whether a spring has opened, and has some of its measure left.
spec fn Mosaic.is_willing(self, spring: Spring) -> Bool {
  spring.opens_at <= @floor.poured and spring.poured < spring.measure
}

// Whether nothing is left to do. A floor that's stuck isn't at rest.
pub fn Mosaic.is_at_rest(self) -> Bool {
  // It never rests while a traveler or a willing spring could reach a vacant tile, and otherwise
  // it always does.
  claim result
    == ((every grain in @floor.travelers { @floor.is_filled_around(grain.tile) })
      and every spring in @springs {
        if @is_willing(spring) and @floor.grid().tile_at(spring.place) is some(tile) {
          @floor.is_filled_around(tile)
        }
      })

  @floor.travelers.all(grain => @floor.seats.vacancies_around(grain.tile) == 0)
    and @springs.all(spring => {
      // Every traveler is walled in, so none has a claim on a vacant tile.
      tile = @floor.grid().tile_at(spring.place) else return true
      spring.poured >= spring.measure
        or @floor.poured < spring.opens_at
        or @floor.seats.vacancies_around(tile) == 0
    })
}

// The springs that have yet to come again, since the floor was swept.
pub fn Mosaic.springs_to_come(self) -> List<Spring> {
  @diary.ahead.filter_map(entry => if entry.deed is :place_spring(spring) {
    some(spring)
  } else {
    none
  })
}

// ## Changing it

// It replaces any spring that's there. Nothing is placed on a wall, or off the floor.
pub fn Mosaic.place_spring(edit self, spring: Spring) {
  require spring.poured == 0
  claim if old @floor.grid().tile_at(spring.place) is some(t)
      and old @floor.seats.enclosures.is_open(t) {
    @diary.entries() == old @diary.entries_with(:place_spring(spring))
      and @is_caught_up()
      and @fruitless_beats == 0
      and identical(@floor, old @floor)
      and (not old @diary.ahead.is_empty()
        or @springs == old @springs_apart_from([spring.place]) + [spring])
  } else {
    identical(self, old self)
  }

  tile = @floor.grid().tile_at(spring.place) else return
  if @floor.seats.enclosures.is_open(tile) { @perform(:place_spring(spring)) }
}

// Gives every spring this many more grains to pour.
pub fn Mosaic.top_up(edit self, grains: Size) {
  claim @diary.entries() == old @diary.entries_with(:top_up(grains)) and @is_caught_up()
  claim identical(@floor, old @floor) and @fruitless_beats == 0
  claim if old @is_caught_up() { (old self).tops_up_to(@springs, grains) }

  @perform(:top_up(grains))
}

// Every spring gets the grains, whatever it's doing. One that's waiting is opened just when the
// floor is at rest, and nothing else about a spring changes.
spec fn Mosaic.tops_up_to(self, later: [Spring], grains: Size) -> Bool {
  later.size == @springs.size and every k, spring in @springs {
    is_opened = @is_at_rest() and spring.opens_at > @floor.poured
    later[k].measure == spring.measure + grains
      and later[k].opens_at == (if is_opened { @floor.poured } else { spring.opens_at })
      and (later[k].place, later[k].glaze, later[k].poured)
        == (spring.place, spring.glaze, spring.poured)
  }
}

spec fn Mosaic.springs_apart_from(self, places: [Place]) -> [Spring] {
  @springs.filter(spring => not places.has(spring.place))
}

fn Mosaic.perform(edit self, deed: Deed) {
  proved require fits(deed, @floor)

  @fruitless_beats = 0
  @diary.write(deed)
  @apply(deed)
  @catch_up()
}

fn Mosaic.apply(edit self, deed: Deed) {
  proved require fits(deed, @floor)
  claim identical(@floor, old @floor) and identical(@diary, old @diary)
  claim @next_spring == old @next_spring and @beats == old @beats
  claim match deed {
    :place_spring(spring) => @springs == old @springs_apart_from([spring.place]) + [spring]
    :top_up(grains) => (old self).tops_up_to(@springs, grains)
  }

  match deed {
    :place_spring(spring) => {
      @springs.retain(other => other.place != spring.place)
      @springs.push(spring)
    }
    :top_up(grains) => {
      // If all has come to rest, a spring that's still waiting has lost the ones that it was
      // waiting for, so it opens now.
      was_at_rest = @is_at_rest()
      for edit spring in @springs {
        spring.measure += grains
        if was_at_rest { spring.opens_at = min(spring.opens_at, @floor.poured) }
      }
    }
  }
}

pub fn Mosaic.build_walls(edit self, places: [Place]) {
  claim @diary.entries() == old @diary.entries_without_springs_at(places) and @is_caught_up()
  claim if old @diary.ahead.is_empty() { @springs == old @springs_apart_from(places) }
  claim @floor.has_grains_of(old @floor) and @floor.has_walls_set(old @floor, places, true)
  claim identical(@floor.turnstiles, old @floor.turnstiles) and @fruitless_beats == 0

  @note_stroke(:wall, places)
  @remove_springs(places)
  @floor.set_walls(places, true)

  // With nothing ahead, catching up leaves the springs alone.
  prove if old @diary.ahead.is_empty() { @diary.ahead.is_empty() }
  @catch_up()
}

pub fn Mosaic.paint(edit self, places: [Place], order: Order) {
  claim identical(self, Mosaic {
    ..old self,
    floor: @floor,
    fruitless_beats: 0,
    stirred_at: @stirred_at,
  })

  claim if old @is_caught_up() { @is_caught_up() }
  claim @floor.has_grains_of(old @floor) and @floor.is_repainted(old @floor, places, order)
  claim identical(@floor.seats, old @floor.seats)

  @note_stroke(:paint(order), places)
  @floor.paint(places, order)
}

pub fn Mosaic.aim(edit self, places: [Place], side: Side) {
  claim @floor.is_aimed(old @floor, places, side)
  claim if old @is_caught_up() { @is_caught_up() }

  // It never moves, adds or loses a grain, and changes no wall, paint, spring or territory.
  claim identical(self, Mosaic {
    ..old self,
    floor: @floor,
    fruitless_beats: 0,
    stirred_at: @stirred_at,
  })

  claim @floor.has_grains_of(old @floor) and identical(@floor.seats, old @floor.seats)
  claim every t, earlier in old @floor.turnstiles {
    @floor.turnstiles[t].painted == earlier.painted
  }

  @note_stroke(:aim(side), places)
  @floor.aim(places, side)
}

// Takes away springs, walls and paint. Grains and aims stay.
pub fn Mosaic.erase(edit self, places: [Place]) {
  claim @diary.entries() == old @diary.entries_without_springs_at(places) and @is_caught_up()
  claim if old @diary.ahead.is_empty() { @springs == old @springs_apart_from(places) }
  claim @floor.has_grains_of(old @floor) and @floor.has_walls_set(old @floor, places, false)
  claim @floor.is_repainted(old @floor, places, :clockwise) and @fruitless_beats == 0

  @note_stroke(:erase, places)
  @remove_springs(places)
  @floor.set_walls(places, false)
  @floor.paint(places, :clockwise)

  // With nothing ahead, catching up leaves the springs alone.
  prove if old @diary.ahead.is_empty() { @diary.ahead.is_empty() }
  @catch_up()
}

fn Mosaic.remove_springs(edit self, places: [Place]) {
  @springs.retain(spring => not places.has(spring.place))
  @diary.forget_springs(places)
}

// Begins again with no grains, and with the walls, paint and aims as they stand. Each spring and
// top-up comes again at its own time.
pub fn Mosaic.sweep(edit self) {
  claim @diary.entries() == old @diary.entries() and @is_caught_up()
  claim @floor.is_fresh_copy_of(old @floor) and @fruitless_beats == 0

  // Like the diary, the last stir is part of what's done again.
  claim @stirred_at == old @stirred_at

  @floor = @floor.swept()
  (@next_spring, @beats, @fruitless_beats) = (0, 0, 0)
  @springs.clear()
  @diary.rewind()
  @catch_up()
}

// ## Getting stuck
// The floor is stuck once `fruitless_beats` reaches `patience`. Any stroke starts that count
// afresh, even one that changes nothing, which is called a stir. So a stir lets a stuck floor run
// on.
//
// Starting over has to end with the same tiles, so it mustn't get stuck before it reaches the last
// stir. `stirred_at` is that stir's beat, which a sweep leaves alone, and no earlier beat counts as
// fruitless. A stroke that does change something sets it back to 0, since the floor will regrow
// differently anyway.

pub fn Mosaic.is_stuck(self) -> Bool { @fruitless_beats >= @patience }

fn Mosaic.has_deed_or_stir_to_come(self) -> Bool {
  not @diary.ahead.is_empty() or @beats < @stirred_at
}

type Stroke = wall | paint(Order) | aim(Side) | erase

// It has to be called before the stroke is made. A stir that cuts no count short makes no
// difference, and so needn't be repeated.
fn Mosaic.note_stroke(edit self, stroke: Stroke, places: [Place]) {
  if @is_changed_by(stroke, places) {
    @stirred_at = 0
  } else if @fruitless_beats > 0 {
    @stirred_at = @beats
  }

  @fruitless_beats = 0
}

// A change is anything that could alter how the floor pours or regrows.
fn Mosaic.is_changed_by(self, stroke: Stroke, places: [Place]) -> Bool {
  if stroke is :erase and @diary.has_spring_among(places) { return true }
  places.any(place => {
    tile = @floor.grid().tile_at(place) else return false
    is_wall = @floor.seats.enclosures.walls[tile]
    turnstile = @floor.turnstiles[tile]
    match stroke {
      :wall => not is_wall
      :paint(order) => turnstile.painted != order
      :aim(side) => turnstile.is_redirected_by(side)
      :erase => is_wall or turnstile.painted != :clockwise
    }
  })
}

// ## Taking it apart, and putting it together

// All that a mosaic holds besides its tiles.
pub data Progress {
  travelers: List<Grain>,
  poured: Size,
  springs: List<Spring>,
  past: List<Entry>,
  ahead: List<Entry>,
  now: Size,
  next_spring: Size,
  beats: Size,
  fruitless_beats: Size,
  stirred_at: Size,
}

pub fn Mosaic.progress(self) -> Progress {
  Progress {
    travelers: @floor.travelers,
    poured: @floor.poured,
    springs: @springs,
    past: @diary.past,
    ahead: @diary.ahead,
    now: @diary.now,
    next_spring: @next_spring,
    beats: @beats,
    fruitless_beats: @fruitless_beats,
    stirred_at: @stirred_at,
  }
}

// The parts may have come from anywhere.
pub fn Mosaic.restored(
  grid: Grid,
  tiles: [Tile],
  progress: Progress,
  long_journey: Size = usual_long_journey,
  patience: Patience = usual_patience,
) -> Mosaic fails Breach {
  require tiles.size == grid.size()
  claim if succeeds {
    result.floor.grid() == grid and result.floor.tiles() == tiles and result.progress() == progress
  }

  // Otherwise the next beat would pass a deed by.
  claim if succeeds { result.is_caught_up() }

  floor = Floor.restored(grid, tiles, progress.travelers, progress.poured)
  check_springs(progress.springs, floor)
  check_deeds(progress.past, floor)
  check_deeds(progress.ahead, floor)
  if progress.fruitless_beats > 0 and not progress.ahead.is_empty() { fail :muddled_record }

  mosaic = Mosaic {
    floor,
    springs: progress.springs,
    long_journey,
    patience,
    diary: Diary.restored(progress.past, progress.ahead, progress.now),
    next_spring: progress.next_spring,
    beats: progress.beats,
    fruitless_beats: progress.fruitless_beats,
    stirred_at: progress.stirred_at,
  }

  if not progress.ahead.is_empty() and (mosaic.diary.is_due() or mosaic.is_at_rest()) {
    fail :muddled_record
  }

  mosaic
}

fn check_springs(springs: [Spring], floor: Floor) fails Breach {
  claim succeeds == every later, spring in springs {
    is_open_at(spring.place, floor)
      and spring.poured <= spring.measure
      and every earlier in 0..later { springs[earlier].place != spring.place }
  }

  var places = Set<Place>()
  for k, spring in springs {
    // The set has just the places of the springs so far.
    invariant every place: Place {
      places.has(place) == any j in 0..k { springs[j].place == place }
    }

    check_place(spring.place, floor)
    if not places.add(spring.place) { fail :stray_spring }
    if spring.poured > spring.measure { fail :overdrawn_spring }
  }
}

fn check_deeds(entries: [Entry], floor: Floor) fails Breach {
  claim succeeds == every entry in entries { fits(entry.deed, floor) }

  for entry in entries {
    :place_spring(spring) = entry.deed else continue
    check_place(spring.place, floor)
    if spring.poured > 0 { fail :overdrawn_spring }
  }
}

fn check_place(place: Place, floor: Floor) fails Breach {
  tile = floor.grid().tile_at(place) else fail :stray_spring
  if floor.seats.enclosures.walls[tile] { fail :stray_spring }
}
