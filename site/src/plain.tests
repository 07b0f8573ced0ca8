// The whole world, as plainly as README.md tells it. It calls none of the code that it checks, and
// must stay that way: a slip in anything that they shared would be in both.
import ./glaze { Glaze }
import ./grid { Grid, Place, Side }
import ./mosaic { Flow, Mosaic, Spring }
import ./turnstile { Order }

// Where the arrow points after each grain of a round.
table round_of(order: Order) -> Str {
  :clockwise        => "eswn"
  :counterclockwise => "wsen"
  :zigzag           => "sewn"
  :shuttle          => "ewsn"
  :wide             => "ewsewn"
  :tall             => "senswn"
  :falling          => "eswnesswn"
}

table step_toward(letter: u8) -> (Int, Int) {
  'n'  => (0, -1)
  'e'  => (1, 0)
  's'  => (0, 1)
  else => (-1, 0)
}

fn neighbor(place: Place, letter: u8) -> Place {
  (dx, dy) = step_toward(letter)
  Place { x: place.x + dx, y: place.y + dy }
}

// `sent` has a letter for each grain that's counted, and `turn` is where the next one's is in
// `round_of`. It was `first_turn` as this round began.
data Tile {
  is_wall: Bool = false,
  enclosure: Int = 0,
  grain: Glaze? = none,
  territory: Glaze? = none,
  order: Order = :clockwise,
  painted: Order = :clockwise,
  aim: u8 = 'n',
  is_aim_waiting: Bool = false,
  arrow: u8 = 'n',
  turn: Size = 0,
  first_turn: Size = 0,
  sent: List<u8> = [],
}

fn Tile.has_favorites(self) -> Bool { @order is :wide | :tall | :falling }

// The Paint list begins each order with north, which is the last letter of its round.
fn Tile.point(edit self, letter: u8) {
  is_between_rounds = @turn == @first_turn
  @arrow = letter
  @turn = ("n" + round_of(@order)).find(letter) else panic("no such side")
  if is_between_rounds { @first_turn = @turn }
}

fn Tile.take_up_paint(edit self) {
  if @turn != @first_turn or @order == @painted { return }
  if @has_favorites() { @sent.clear() }
  @order = @painted
  @point(@arrow)
}

fn Tile.can_take_aim(self) -> Bool { @has_favorites() or @sent.size % 4 == 0 }

fn Tile.set_aim(edit self, letter: u8) {
  @aim = letter
  if @can_take_aim() { @point(letter) }
  @is_aim_waiting = @arrow != letter
  @take_up_paint()
}

// Returns the way that the grain goes.
fn Tile.pass(edit self) -> ignorable u8 {
  letter = round_of(@order)[@turn]
  @sent.push(letter)
  @arrow = letter
  @turn = (@turn + 1) % round_of(@order).size
  if @is_aim_waiting and @can_take_aim() { @set_aim(@aim) }
  @take_up_paint()
  letter
}

// Where it points now, and how it will stand after three more grains, when any wait is over. So two
// tiles have the same outlook if they differ only in what their cards say.
fn Tile.outlook(self) -> (u8, Tile) {
  var later = copy self
  for _ in 0..3 { later.pass() }
  (@arrow, later)
}

data Traveler {
  at: Place,
  was_at: Place,
  glaze: Glaze,
  spring: Place,
  steps: Int = 0,
  sender: Place? = none,
  has_won: Bool = false,
}

// It has no rim. Whatever isn't in `tiles` is a wall. `counting_from` is the beat since which it
// has got nowhere.
pub type PlainMosaic {
  tiles: Map<Place, Tile>,
  long_journey: Int,
  patience: Int,
  travelers: List<Traveler> = [],
  springs: List<Spring> = [],
  whose_turn: Size = 0,
  pub readonly beats: Size = 0,
  counting_from: Size = 0,
}

pub fn PlainMosaic.new(
  grid: Grid,
  long_journey: Int = 100_000,
  patience: Int = 100_000,
) -> PlainMosaic {
  var tiles = Map<Place, Tile>()
  for y in 1..grid.height - 1 {
    for x in 1..grid.width - 1 { tiles[Place { x, y }] = Tile {} }
  }

  PlainMosaic { tiles, long_journey, patience }
}

// A new floor with the same walls, paint and aims, and no springs.
pub fn PlainMosaic.bare_copy(self) -> PlainMosaic {
  var tiles = Map<Place, Tile>()
  for place, tile in @tiles {
    (is_wall, enclosure, painted) = (tile.is_wall, tile.enclosure, tile.painted)
    tiles[place] = Tile { is_wall, enclosure, order: painted, painted, aim: tile.aim }
    tiles[place].point(tile.aim)
  }

  PlainMosaic { tiles, long_journey: @long_journey, patience: @patience }
}

// ## Enclosures

pub fn PlainMosaic.is_open(self, place: Place) -> Bool { @tiles.get(place)?.is_wall == false }

// Each tile starts with a number of its own, and takes any lower one from an open neighbor.
fn PlainMosaic.number_enclosures(edit self) {
  places = @tiles.keys()
  for number, place in places { @tiles[place].enclosure = number }
  loop {
    before = copy @tiles
    for place in places {
      for letter in "nesw".bytes {
        next = neighbor(place, letter)
        if @is_open(place) and @is_open(next) {
          @tiles[place].enclosure = min(@tiles[place].enclosure, @tiles[next].enclosure)
        }
      }
    }

    if @tiles == before { return }
  }
}

fn PlainMosaic.vacancies(self, place: Place) -> Int {
  enclosure = @tiles[place].enclosure
  @tiles.count((_, tile) => tile.enclosure == enclosure and not tile.is_wall and tile.grain is none)
}

fn PlainMosaic.crowd(self, place: Place) -> Int {
  @travelers.count(traveler => @tiles[traveler.at].enclosure == @tiles[place].enclosure)
}

fn PlainMosaic.stragglers_from_elsewhere(self, place: Place) -> Int {
  @travelers
    .filter(traveler => traveler.steps >= @long_journey and traveler.spring != place)
    .count(traveler => @tiles[traveler.at].enclosure == @tiles[place].enclosure)
}

// ## Running

fn PlainMosaic.grains(self) -> Size {
  @travelers.size + @tiles.count((_, tile) => tile.grain is not none)
}

fn PlainMosaic.flow(self, spring: Spring) -> Flow {
  if @crowd(spring.place) >= @vacancies(spring.place) { return :full }
  if spring.poured == spring.measure { return :dry }
  if @grains() < spring.opens_at { :waiting } else if @is_stuck() { :stuck } else { :pouring }
}

pub fn PlainMosaic.is_stuck(self) -> Bool { @beats - @counting_from >= @patience }

// Whether any beats have been counted toward being stuck.
pub fn PlainMosaic.is_counting(self) -> Bool { @counting_from < @beats }

pub fn PlainMosaic.count_afresh(edit self) { @counting_from = @beats }

pub fn PlainMosaic.is_still(self) -> Bool {
  not @travelers.any(traveler => @vacancies(traveler.at) > 0)
    and not @springs.any(spring => @flow(spring) is :pouring | :stuck)
}

// The order of the turns decides the territories, so it's the real one's: the newest grain goes
// first, and the last in the list takes the place of one that settles.
pub fn PlainMosaic.beat(edit self) {
  if @is_still() or @is_stuck() { return }
  @beats += 1
  if @beats % 3 == 1 { @pour_from_next_spring() }
  for k in reverse 0..@travelers.size {
    if @step(copy @travelers[k]) is some(moved) {
      @travelers[k] = moved
    } else {
      _ = @travelers.swap_remove(k)
    }
  }
}

// A spring whose enclosure still has a vacant tile uses up its turn, even if it has to hold back.
fn PlainMosaic.pour_from_next_spring(edit self) {
  for _ in 0..@springs.size {
    k = @whose_turn % @springs.size
    @whose_turn = k + 1
    Spring { place, glaze, measure, opens_at, poured } = copy @springs[k]
    if poured < measure and opens_at <= @grains() and @vacancies(place) > 0 {
      if @crowd(place) < min(@vacancies(place), 48 + @stragglers_from_elsewhere(place)) {
        @travelers.push(Traveler { at: place, was_at: place, glaze, spring: place })
        @springs[k].poured += 1
        @counting_from = @beats
      }

      return
    }
  }
}

// Returns none if the grain settles.
fn PlainMosaic.step(edit self, traveler: Traveler) -> Traveler? {
  (at, glaze) = (traveler.at, traveler.glaze)
  if @vacancies(at) == 0 { return Traveler { ..traveler, was_at: at } }
  if @tiles[at].grain is none {
    @tiles[at].grain = glaze
    @tiles[at].territory = glaze
    if traveler.has_won and traveler.sender is some(sender) {
      @tiles[at].territory = @tiles[sender].territory
    }

    @counting_from = @beats
    return none
  }

  edit tile = @tiles[at]
  if tile.order != :falling { @counting_from = @beats }
  wins = not traveler.has_won and tile.territory != glaze
  if wins { tile.territory = glaze }
  letter = tile.pass()

  next = if @is_open(neighbor(at, letter)) { neighbor(at, letter) } else { at }
  (steps, has_won) = (traveler.steps + 1, traveler.has_won or wins)
  Traveler { ..traveler, at: next, was_at: at, steps, sender: at, has_won }
}

// ## Changing it

pub fn PlainMosaic.place_spring(edit self, spring: Spring) {
  if not @is_open(spring.place) { return }
  @springs = @springs.filter(other => other.place != spring.place) + [spring]
  @counting_from = @beats
}

pub fn PlainMosaic.top_up(edit self, grains: Size) {
  (was_still, on_floor) = (@is_still(), @grains())
  @counting_from = @beats
  for edit spring in @springs {
    spring.measure += grains
    if was_still and spring.opens_at > on_floor { spring.opens_at = on_floor }
  }
}

pub fn PlainMosaic.build_walls(edit self, places: [Place]) { @set_walls(places, true) }

pub fn PlainMosaic.erase(edit self, places: [Place]) {
  @set_walls(places, false)
  @paint(places, :clockwise)
}

fn PlainMosaic.set_walls(edit self, places: [Place], is_wall: Bool) {
  @counting_from = @beats
  @springs = @springs.filter(spring => not places.has(spring.place))
  for place in places {
    if edit @tiles.get(place) is some(tile) { tile.is_wall = is_wall }
  }

  @number_enclosures()
}

pub fn PlainMosaic.paint(edit self, places: [Place], order: Order) {
  @counting_from = @beats
  for place in places {
    if edit @tiles.get(place) is some(tile) {
      tile.painted = order
      tile.take_up_paint()
    }
  }
}

// Returns whether any tile has another aim, has turned, or will now turn otherwise.
pub fn PlainMosaic.aim(edit self, places: [Place], side: Side) -> ignorable Bool {
  @counting_from = @beats
  var is_change = false
  for place in places {
    if edit @tiles.get(place) is some(tile) {
      before = tile.outlook()
      tile.set_aim(side.name[0])
      if tile.outlook() != before { is_change = true }
    }
  }

  is_change
}

// ## Comparing

pub fn expect_alike(mosaic: Mosaic, plain: PlainMosaic) {
  (floor, width) = (mosaic.floor, mosaic.floor.grid().width)
  for number, turnstile in floor.turnstiles {
    place = place_of(number, width)
    expect floor.seats.enclosures.walls[number] == not plain.is_open(place)
    tile = plain.tiles.get(place) else Tile {}
    expect floor.seats.grains[number] == tile.grain
    if tile.grain is not none { expect floor.territories[number] == tile.territory }
    expect (turnstile.order, turnstile.painted) == (tile.order, tile.painted)
    expect (turnstile.arrow().name[0], turnstile.aim.name[0]) == (tile.arrow, tile.aim)
    expect turnstile.is_aim_waiting == tile.is_aim_waiting
    for side in Side.all {
      expect turnstile.sent(side) == tile.sent.count(letter => letter == side.name[0])
    }
  }

  expect floor.travelers.map(grain => {
    (place_of(grain.tile, width), place_of(grain.tile_a_beat_ago(), width), grain.glaze)
  }) == plain.travelers.map(traveler => (traveler.at, traveler.was_at, traveler.glaze))

  expect floor.poured == plain.grains() and mosaic.springs == plain.springs
  expect mosaic.springs.map(spring => mosaic.flow_of(spring))
    == plain.springs.map(spring => plain.flow(spring))
  expect mosaic.is_at_rest() == plain.is_still() and mosaic.is_stuck() == plain.is_stuck()
}

fn place_of(number: Size, width: Int) -> Place { Place { x: number % width, y: number / width } }
