// The tool that's in hand, and how each is set.
import ./glaze { Glaze }
import ./grid { Side, floor_grid }
import ./turnstile { Order }

// A drag with a tool that doesn't draw moves the floor. `brush` is its first width, in CSS pixels.
pub table Tool | title: Str | draws: Bool | brush: F64 | hint: Str {
  look         | "Look"     | false       | 0.0        | "Point at a tile to read its counts. Drag to move the floor, and scroll or pinch to zoom."
  spring       | "Spring"   | false       | 0.0        | "Touch a tile to place a spring. Drag to move the floor, and scroll or pinch to zoom."
  wall         | "Wall"     | true        | 8.0        | "Drag to build a wall. Grains bounce off it."
  ring         | "Ring"     | true        | 8.0        | "Drag outward from a center to build a round wall."
  paint        | "Paint"    | true        | 90.0       | "Drag to change the order in which arrows turn."
  aim          | "Aim"      | true        | 90.0       | "Drag to point the arrows. To take an aim away, aim north."
  erase        | "Erase"    | true        | 36.0       | "Drag to take away springs, walls and paint."
}

// How many grains a new spring pours. The last is enough for any enclosure.
pub table Measure | title: Str | grains: Size {
  small           | "1,000"    | 1000
  medium          | "5,000"    | 5000
  large           | "20,000"   | 20_000
  fill            | "Fill"     | floor_grid.size()
}

pub var tool = Tool.spring
pub var glaze = Glaze.jade
pub var measure = Measure.medium
pub var order = Order.zigzag
pub var side = Side.east
var brushes: List<F64> = Tool.all.map(each_tool => each_tool.brush)
var has_chosen_glaze = false

pub live brush = @brushes[Int(@tool)]

pub fn take_up(chosen: Tool) { @tool = chosen }
pub fn set_measure(chosen: Measure) { @measure = chosen }
pub fn set_order(chosen: Order) { @order = chosen }
pub fn set_side(chosen: Side) { @side = chosen }
pub fn set_brush(pixels: F64) { @brushes[Int(@tool)] = pixels }

pub fn set_glaze(chosen: Glaze) {
  @glaze = chosen
  @has_chosen_glaze = true
}

// Until someone chooses a glaze, each spring gets a different one.
pub fn take_glaze() -> Glaze {
  taken = copy @glaze
  if not @has_chosen_glaze { @glaze = Glaze.all[(Int(taken) + 1) % Glaze.all.size] }
  taken
}

// The next spring gets the glaze that it would have had, if this one had never been taken.
pub fn give_back(taken: Glaze) {
  if not @has_chosen_glaze { @glaze = taken }
}

test "each measure is what its button says, and Fill is enough for the whole floor" {
  expect Measure.all.all(choice => choice == :fill or choice.grains.with_commas() == choice.title)
  expect Measure.fill.grains >= 479 * 299
}
