// The floor and the grains on it. Other modules can only change a Floor through these methods, so
// its rules hold whatever they do.
import ./breach { Breach }
import ./enclosures { Enclosures }
import ./glaze { Glaze }
import ./grid { Area, Grid, Place, Side }
import ./seats { Seats }
import ./turnstile { Order, Turnstile }

// A grain that's traveling. `source` is its spring's tile, and `came_from` is the tile that last
// passed it on, or else its source. `steps` is how many times it has been passed on.
pub data Grain {
  tile: Size,
  came_from: Size,
  source: Size,
  glaze: Glaze,
  steps: Size = 0,
  has_won_tile: Bool = false,
  is_waiting: Bool = false,
}

pub fn Grain.tile_a_beat_ago(self) -> Size {
  if @is_waiting { @tile } else { @came_from }
}

// `territories` says whose glaze each occupied tile wears, which has no effect on where grains go.
pub type Floor {
  pub readonly seats: Seats,
  pub readonly turnstiles: List<Turnstile>,
  pub readonly territories: List<Glaze>,
  pub readonly travelers: List<Grain> = [],
  pub readonly poured: Size = 0,
}
  // Every grain poured is traveling, or settled on a tile of its own.
  claim @poured == @travelers.size + @seats.grains.count(grain => grain is not none)
  claim @turnstiles.size == @seats.grains.size and @territories.size == @seats.grains.size
  claim every grain in @travelers {
    grain.tile < @turnstiles.size and grain.came_from < @turnstiles.size
  }
  // No tile wears a glaze that was never poured.
  claim every tile, grain in @seats.grains {
    grain is none or grains_of(@territories[tile], @travelers, @seats.grains) > 0
  }
  // A grain that has won a tile always has a territory behind it, to settle into.
  claim every grain in @travelers {
    if grain.has_won_tile { @seats.grains[grain.came_from] is not none }
  }

spec fn grains_of(glaze: Glaze, travelers: [Grain], settled: [Glaze?]) -> Int {
  travelers.count(grain => grain.glaze == glaze) + settled.count(grain => grain == glaze)
}

pub fn Floor.new(grid: Grid) -> Floor {
  claim result.poured == 0 and result.grid() == grid

  Floor {
    seats: Seats(Enclosures.bare(grid)),
    turnstiles: List.filled(grid.size(), Turnstile()),
    territories: List.filled(grid.size(), Glaze.cobalt),
  }
}

pub fn Floor.grid(self) -> Grid { @seats.enclosures.grid }

// The smallest area that holds every settled grain.
pub fn Floor.extent(self) -> Area? {
  var extent: Area? = none
  for tile, grain in @seats.grains {
    if grain is not none { extent = Area.at(@grid().place_of(tile)).joined(extent) }
  }

  extent
}

// ## Pouring

// Whether this tile's enclosure has no vacant tile.
pub spec fn Floor.is_filled_around(self, tile: Size) -> Bool {
  enclosures = @seats.enclosures
  every t, grain in @seats.grains {
    grain is not none or enclosures.walls[t] or enclosures.labels[t] != enclosures.labels[tile]
  }
}

// Whether this tile's enclosure has a vacant tile left over, once every grain in it has settled.
pub fn Floor.has_room_at(self, tile: Size) -> Bool {
  require tile < @turnstiles.size
  spec labels = @seats.enclosures.labels
  spec vacant = seats.vacant_among(labels.size, labels[tile], @seats.enclosures, @seats.grains)

  claim result == (vacant > @travelers.count(grain => labels[grain.tile] == labels[tile]))

  vacancies = @seats.vacancies_around(tile)
  vacancies > 0 and vacancies > @travelers_around(tile)
}

fn Floor.travelers_around(self, tile: Size) -> Size {
  labels = @seats.enclosures.labels
  @travelers.count(grain => labels[grain.tile] == labels[tile])
}

// The travelers in this tile's enclosure, apart from any that were poured on another tile and have
// taken `long_journey` steps.
pub fn Floor.crowd_at(self, tile: Size, long_journey: Size) -> Size {
  labels = @seats.enclosures.labels
  @travelers.count(grain => {
    labels[grain.tile] == labels[tile] and (grain.steps < long_journey or grain.source == tile)
  })
}

// Sets a new grain on a tile. Returns false, and does nothing, if its enclosure is full.
pub fn Floor.pour(edit self, tile: Size, glaze: Glaze) -> Bool {
  require tile < @turnstiles.size
  spec labels = old @seats.enclosures.labels
  spec vacant =
    seats.vacant_among(labels.size, labels[tile], old @seats.enclosures, old @seats.grains)

  claim result == (vacant > (old @travelers).count(grain => labels[grain.tile] == labels[tile]))
  claim if result {
    @travelers == old @travelers + [Grain { tile, came_from: tile, source: tile, glaze }]
      and @poured == old @poured + 1
  } else {
    identical(self, old self)
  }

  claim identical(@seats, old @seats) and identical(@turnstiles, old @turnstiles)
  claim identical(@territories, old @territories)

  // No grain is ever poured where it would have nowhere to stop.
  claim if result {
    any t in 0..labels.size {
      labels[t] == labels[tile] and not @seats.enclosures.walls[t] and @seats.grains[t] is none
    }
  }

  if not @has_room_at(tile) { return false }
  @travelers.push(Grain { tile, came_from: tile, source: tile, glaze })
  @poured += 1
  true
}

// ## Traveling

// Gives every traveler one turn.
pub fn Floor.beat(edit self) {
  claim @poured == old @poured and identical(@seats.enclosures, old @seats.enclosures)

  // A grain that has settled stays where it is.
  claim every tile, grain in old @seats.grains { grain is none or @seats.grains[tile] == grain }

  // Each traveler is given to `advance` once, before anything else has moved it.
  claim Floor.advance.calls.size == old @travelers.size
  claim before Floor.advance(floor, k) {
    k == old @travelers.size - 1 - Floor.advance.calls.size
      and floor.travelers[k] == (old @travelers)[k]
  }

  // So each grain that was on a tile has either settled there, or has just come from there.
  claim every t in 0..@turnstiles.size {
    every glaze: Glaze {
      count_on(t, glaze, old @travelers)
        == count_from(t, glaze, @travelers)
          + Int((old @seats.grains)[t] is none and @seats.grains[t] == glaze)
    }
  }

  // A tile that held no traveler is left as it was, and no tile's paint or aim changes.
  claim every t, earlier in old @turnstiles {
    @turnstiles[t].painted == earlier.painted
      and @turnstiles[t].aim == earlier.aim
      and ((old @travelers).any(grain => grain.tile == t)
        or (@turnstiles[t] == earlier and @territories[t] == (old @territories)[t]))
  }

  // Only a grain that has nowhere to stop is kept waiting.
  claim every grain in @travelers {
    if grain.is_waiting { @is_filled_around(grain.tile) }
  }

  for traveler in reverse 0..@travelers.size {
    invariant traveler <= @travelers.size and @travelers[..traveler] == (old @travelers)[..traveler]
    invariant every t in 0..@turnstiles.size {
      every glaze: Glaze {
        count_on(t, glaze, old @travelers) - count_on(t, glaze, (old @travelers)[..traveler])
          == count_from(t, glaze, @travelers)
            - count_from(t, glaze, (old @travelers)[..traveler])
            + Int((old @seats.grains)[t] is none and @seats.grains[t] == glaze)
      }
    }

    invariant Floor.advance.calls.size == old @travelers.size - traveler
    invariant every k in traveler..@travelers.size {
      if @travelers[k].is_waiting { @seats.vacancies_around(@travelers[k].tile) == 0 }
    }

    @advance(traveler)
  }
}

pub spec fn Floor.is_walled_in(self, grain: Grain) -> Bool {
  grain.tile < @turnstiles.size and @is_filled_around(grain.tile)
}

// How many travelers have no vacant tile to go to.
pub fn Floor.walled_in(self) -> Size {
  claim result == @travelers.count(grain => @is_walled_in(grain))

  @travelers.count(grain => @seats.vacancies_around(grain.tile) == 0)
}

// Whether every traveler that can move is about to be passed on in the falling order.
pub fn Floor.are_all_falling(self) -> Bool {
  claim result
    == every grain in @travelers { @drops_all_on(grain.tile) or @is_filled_around(grain.tile) }

  @travelers.all(grain => @drops_all_on(grain.tile) or @seats.vacancies_around(grain.tile) == 0)
}

// A tile that has been repainted may finish its round with some of its travelers still to pass on.
inline fn Floor.drops_all_on(self, tile: Size) -> Bool {
  turnstile = @turnstiles[tile]
  turnstile.order == :falling
    and (turnstile.painted == :falling
      or @travelers.count(grain => grain.tile == tile) <= turnstile.left_in_round())
}

spec fn count_on(tile: Int, glaze: Glaze, travelers: [Grain]) -> Int {
  travelers.count(grain => grain.tile == tile and grain.glaze == glaze)
}

spec fn count_from(tile: Int, glaze: Glaze, travelers: [Grain]) -> Int {
  travelers.count(grain => grain.tile_a_beat_ago() == tile and grain.glaze == glaze)
}

inline fn Floor.advance(edit self, traveler: Size) {
  proved require traveler < @travelers.size
  spec before = old @travelers[traveler]
  spec is_vacant =
    old @seats.enclosures.is_open(before.tile) and (old @seats.grains)[before.tile] is none
  spec is_passed_on = not is_vacant and old @seats.vacancies_around(before.tile) > 0

  // A grain stops on the first vacant tile that it finds, and on no other.
  claim if is_vacant {
    @seats.grains == (old @seats.grains).with_item_at(before.tile, some(before.glaze))
  } else {
    @seats.grains == old @seats.grains
  }

  // An occupied tile passes it on to the side that its arrow turns to, unless that's a wall.
  claim if is_passed_on {
    ahead = @grid().beside(before.tile, (old @turnstiles)[before.tile].next_side())
    @travelers[traveler].tile == if @seats.enclosures.is_open(ahead) { ahead } else { before.tile }
  }

  // It keeps its glaze and source. One that has nowhere to stop waits, and changes nothing.
  claim @travelers.size == old @travelers.size - Int(is_vacant)
  claim if is_passed_on {
    after = @travelers[traveler]
    (after.glaze, after.source, after.steps) == (before.glaze, before.source, before.steps + 1)
      and after.came_from == before.tile
      and not after.is_waiting
  } else {
    identical(@turnstiles, old @turnstiles)
      and (is_vacant or @travelers[traveler] == Grain { ..before, is_waiting: true })
  }

  // It wins the first tile that it finds outside its own territory, and only that one. After that,
  // it settles into the territory that it came out of. No other tile changes hands.
  spec wins = not before.has_won_tile
    and (is_vacant or (is_passed_on and (old @territories)[before.tile] != before.glaze))
  claim if is_passed_on {
    @travelers[traveler].has_won_tile == (before.has_won_tile or wins)
  }

  claim @territories
    == if wins {
      (old @territories).with_item_at(before.tile, before.glaze)
    } else if is_vacant {
      (old @territories).with_item_at(before.tile, (old @territories)[before.came_from])
    } else {
      old @territories
    }

  // No other grain moves. If this one settles, the last in the list takes its number.
  claim every k, grain in @travelers {
    if k != traveler {
      grain == (old @travelers)[k]
    } else if is_vacant {
      (old @travelers).last() == grain
    }
  }

  // These two are what a beat adds up. A full enclosure stays full.
  claim every t in 0..@turnstiles.size {
    every glaze: Glaze {
      count_from(t, glaze, @travelers)
          + Int(is_vacant and before.tile == t and before.glaze == glaze)
        == count_from(t, glaze, old @travelers)
          + Int(before.tile == t and before.glaze == glaze)
          - Int(before.tile_a_beat_ago() == t and before.glaze == glaze)
    }
  }

  claim every t in 0..@turnstiles.size {
    if old @seats.vacancies_around(t) == 0 { @seats.vacancies_around(t) == 0 }
  }

  claim identical(@seats.enclosures, old @seats.enclosures)

  // The arrow that passes it on turns one notch, and no other arrow turns.
  claim every t, earlier in old @turnstiles {
    if is_passed_on and t == before.tile {
      @turnstiles[t].is_one_notch_past(earlier)
    } else {
      @turnstiles[t] == earlier
    }
  }

  // An ordinary tile's counts are of the grains that it has really sent, and of nothing else.
  claim every t, earlier in old @turnstiles {
    every side: Side {
      is_sent = is_passed_on and t == before.tile and side == earlier.next_side()
      if earlier.order.is_ordinary {
        @turnstiles[t].sent(side) == earlier.sent(side) + Int(is_sent)
      }
    }
  }

  tile = @travelers[traveler].tile
  if @seats.vacancies_around(tile) == 0 {
    // New walls have shut it in with nowhere to stop, so it waits for one to come down.
    @travelers[traveler].is_waiting = true
  } else if @seats.grains[tile] is none {
    grain = @travelers.swap_remove(traveler)
    @seats.settle(tile, grain.glaze)
    @territories[tile] = if grain.has_won_tile {
      @territories[grain.came_from]
    } else {
      grain.glaze
    }
  } else {
    edit grain = @travelers[traveler]
    grain.contest(edit @territories[tile])
    next = @seats.enclosures.grid.beside(tile, @turnstiles[tile].pass())
    (grain.came_from, grain.is_waiting) = (tile, false)
    grain.steps += 1
    if @seats.enclosures.is_open(next) { grain.tile = next }
  }
}

// Each grain wins one tile for its glaze: the first that it finds outside its own territory. If it
// then goes on, the tile where it settles joins the territory beside it. So territories press on
// one another as inks do on water, and the seams between them stay smooth.
inline fn Grain.contest(edit self, edit territory: Glaze) {
  if @has_won_tile or territory == @glaze { return }
  territory = @glaze
  @has_won_tile = true
}

// ## Painting

// Builds walls at these places, or takes them down. The rim is left as it is.
pub fn Floor.set_walls(edit self, places: [Place], is_wall: Bool) {
  claim @has_grains_of(old self) and @has_walls_set(old self, places, is_wall)
  claim identical(@turnstiles, old @turnstiles)

  var walls = copy @seats.enclosures.walls
  tiles = @grid().tiles_at(places)
  for k, tile in tiles {
    invariant every t, was_wall in @seats.enclosures.walls {
      walls[t] == if tiles[..k].has(t) { is_wall } else { was_wall }
    }

    walls[tile] = is_wall
  }

  if walls != @seats.enclosures.walls { @seats.rebuild(Enclosures(@grid(), walls)) }
}

pub fn Floor.paint(edit self, places: [Place], order: Order) {
  claim @has_grains_of(old self) and @is_repainted(old self, places, order)
  claim identical(@seats, old @seats)

  tiles = @grid().tiles_at(places)
  for k, tile in tiles {
    invariant every t, earlier in old @turnstiles {
      if tiles[..k].has(t) {
        @turnstiles[t].painted == order
          and @turnstiles[t].arrow() == earlier.arrow()
          and @turnstiles[t].aim == earlier.aim
          and @turnstiles[t].is_aim_waiting == earlier.is_aim_waiting
          and (not earlier.order.is_ordinary or @turnstiles[t].counts == earlier.counts)
      } else {
        @turnstiles[t] == earlier
      }
    }

    @turnstiles[tile].paint(order)
  }
}

pub fn Floor.aim(edit self, places: [Place], side: Side) {
  claim identical(self, Floor { ..old self, turnstiles: @turnstiles })
  claim @is_aimed(old self, places, side)

  tiles = @grid().tiles_at(places)
  for k, tile in tiles {
    invariant every t, earlier in old @turnstiles {
      if tiles[..k].has(t) {
        @turnstiles[t].is_aimed_from(earlier, side)
      } else {
        @turnstiles[t] == earlier
      }
    }

    @turnstiles[tile].set_aim(side)
  }
}

// A floor that has the same walls, painted orders and aims, before any grain was poured.
pub fn Floor.swept(self) -> Floor {
  claim result.is_fresh_copy_of(self)

  Floor {
    seats: Seats(copy @seats.enclosures),
    turnstiles: @turnstiles.map(turnstile => Turnstile(turnstile.painted, aim: turnstile.aim)),
    territories: List.filled(@territories.size, Glaze.cobalt),
  }
}

// Every grain is where it was, and every territory is as it was.
pub spec fn Floor.has_grains_of(self, earlier: Floor) -> Bool {
  @poured == earlier.poured
    and @travelers == earlier.travelers
    and @seats.grains == earlier.seats.grains
    and @territories == earlier.territories
}

// The walls are as they were, except at these places.
pub spec fn Floor.has_walls_set(self, earlier: Floor, places: [Place], is_wall: Bool) -> Bool {
  @grid() == earlier.grid() and every t, was_wall in earlier.seats.enclosures.walls {
    @seats.enclosures.walls[t] == if @grid().is_among(t, places) { is_wall } else { was_wall }
  }
}

// The paint is as it was, except at these places. No arrow has turned, and no aim or ordinary
// tile's counts have changed.
pub spec fn Floor.is_repainted(self, earlier: Floor, places: [Place], order: Order) -> Bool {
  @grid() == earlier.grid() and every t, before in earlier.turnstiles {
    after = @turnstiles[t]
    if @grid().is_among(t, places) {
      after.painted == order
        and after.arrow() == before.arrow()
        and (after.aim, after.is_aim_waiting) == (before.aim, before.is_aim_waiting)
        and (not before.order.is_ordinary
          or every side: Side { after.sent(side) == before.sent(side) })
    } else {
      after == before
    }
  }
}

// The tiles at these places have been aimed, and the others are as they were.
pub spec fn Floor.is_aimed(self, earlier: Floor, places: [Place], side: Side) -> Bool {
  @grid() == earlier.grid() and every t, before in earlier.turnstiles {
    after = @turnstiles[t]
    if @grid().is_among(t, places) { after.is_aimed_from(before, side) } else { after == before }
  }
}

// It has the other's walls, paint and aims, and no grain has touched it.
pub spec fn Floor.is_fresh_copy_of(self, other: Floor) -> Bool {
  @poured == 0
    and @seats.enclosures == other.seats.enclosures
    and every t, turnstile in @turnstiles {
      turnstile.order == other.turnstiles[t].painted
        and turnstile.painted == turnstile.order
        and turnstile.aim == other.turnstiles[t].aim
        and turnstile.arrow() == turnstile.aim
        and turnstile == Turnstile(turnstile.painted, aim: turnstile.aim)
        and every side: Side { turnstile.sent(side) == 0 }
    }
}

// ## Taking it apart, and putting it together

// All that there is to know about one tile.
pub data Tile { is_wall: Bool, grain: Glaze?, territory: Glaze, turnstile: Turnstile }

pub fn Floor.tiles(self) -> List<Tile> {
  List.filled_by(@turnstiles.size, tile => Tile {
    is_wall: @seats.enclosures.walls[tile],
    grain: @seats.grains[tile],
    territory: @territories[tile],
    turnstile: @turnstiles[tile],
  })
}

// The parts may have come from anywhere. The enclosures are worked out afresh from the walls.
pub fn Floor.restored(grid: Grid, tiles: [Tile], travelers: [Grain], poured: Size) -> Floor
    fails Breach {
  require tiles.size == grid.size()
  claim if succeeds {
    result.grid() == grid
      and result.tiles() == tiles
      and result.travelers == travelers
      and result.poured == poured
  }

  walls = tiles.map(tile => tile.is_wall)
  for tile, is_wall in walls {
    if not is_wall and not grid.is_inside(grid.place_of(tile)) { fail :open_rim }
  }

  seats = Seats.restored(Enclosures(grid, walls), tiles.map(tile => tile.grain))
  if poured != travelers.size + seats.settled { fail :lost_grains }
  for grain in travelers {
    if grain.tile >= tiles.size or grain.came_from >= tiles.size { fail :stray_grain }
    if grain.has_won_tile and seats.grains[grain.came_from] is none { fail :stray_grain }
  }

  check_territories(tiles, travelers, seats.grains)

  Floor {
    seats,
    turnstiles: tiles.map(tile => tile.turnstile),
    territories: tiles.map(tile => tile.territory),
    travelers,
    poured,
  }
}

fn check_territories(tiles: [Tile], travelers: [Grain], settled: [Glaze?]) fails Breach {
  claim succeeds == every tile in tiles {
    tile.grain is none or grains_of(tile.territory, travelers, settled) > 0
  }

  for glaze in Glaze.all {
    is_worn = tiles.any(tile => tile.grain is not none and tile.territory == glaze)
    is_poured = settled.has(glaze) or travelers.any(grain => grain.glaze == glaze)
    if is_worn and not is_poured { fail :unpoured_glaze }
  }
}
