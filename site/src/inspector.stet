// The card that tells about the tile under the pointer.
import ./engine { Reading }
import ./grid { Side }
import ./tool_panel { arrow_for }

pub view Inspector(reading: Reading) {
  <aside class="inspector" aria-label="Tile">
    <p>"Grains sent each way"</p>
    <div class="compass">
      for side in Side.all {
        <span class={class_for(side)}>{reading.sent[Int(side)].with_commas()}</span>
      }
      <b>{arrow_for(reading.arrow)}</b>
    </div>
    if reading.grain is some(glaze) { <p>"{glaze.title} grain, {reading.order.name}"</p> }
    if reading.is_aim_waiting {
      <p>"Turns {reading.aim.name} when its round ends"</p>
    } else if reading.aim != :north {
      <p>"Aimed {reading.aim.name}"</p>
    }
  </aside>
}

table class_for(side: Side) -> Literal {
  :north => "north"
  :east  => "east"
  :south => "south"
  :west  => "west"
}
