// The ways in which a floor that comes from outside can break the rules.

pub table Breach   | detail: Str {
  uneven_counts    | "a tile's counts don't follow its turning order"
  lost_grains      | "the grains poured aren't just those that are settled and traveling"
  open_rim         | "there's a gap in the wall round its edge"
  stray_grain      | "a traveling grain is somewhere that it couldn't be"
  unpoured_glaze   | "a tile wears a glaze that was never poured"
  stray_spring     | "a spring is on a wall, off the floor, or on another spring"
  overdrawn_spring | "a spring has poured more than it could have"
  muddled_record   | "its record for Start over is out of order"
}
