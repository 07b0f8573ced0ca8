// The part of the panel where a tool is chosen and set.
import icons { Icon }
import ./glaze { Glaze }
import ./grid { Side }
import ./palette
import ./toolbox { Measure, Tool }
import ./turnstile { Order }

pub view Tools() {
  <section aria-label="Tools">
    <div class="tools" role="group" aria-label="Tool">
      for tool in Tool.all {
        <button class="plain" aria-pressed={tool == toolbox.tool} on.click={toolbox.take_up(tool)}>
          <Icon name={icon_for(tool)}/>
          {tool.title}
        </button>
      }
    </div>
    <p class="hint">{toolbox.tool.hint}</p>
    if toolbox.tool == :spring { <SpringSettings/> }
    if toolbox.tool == :paint { <Orders/> }
    if toolbox.tool == :aim { <Sides/> }
    if toolbox.tool.draws {
      <label class="line">
        "Width"
        <input
          type="range"
          class="grow"
          min="2"
          max="200"
          value={toolbox.brush}
          on.input={toolbox.set_brush(value)}
        />
      </label>
    }
  </section>
}

table icon_for(tool: Tool) -> icons.Drawing {
  :look   => icons.hand
  :spring => icons.droplet
  :wall   => icons.brick_wall
  :ring   => icons.circle
  :paint  => icons.paintbrush
  :aim    => icons.compass
  :erase  => icons.eraser
}

view SpringSettings() {
  <div class="glazes" role="group" aria-label="Glaze">
    for glaze in Glaze.all {
      <button
        class="plain"
        aria-label={glaze.title}
        data-tip={glaze.title}
        aria-pressed={glaze == toolbox.glaze}
        on.click={toolbox.set_glaze(glaze)}
      >
        for k, shade in [glaze.west, glaze.south, glaze.east, glaze.north] key k {
          <Chip hex={shade}/>
        }
      </button>
    }
  </div>
  <div class="segmented" role="group" aria-label="Grains to pour">
    for measure in Measure.all {
      <button aria-pressed={measure == toolbox.measure} on.click={toolbox.set_measure(measure)}>
        {measure.title}
      </button>
    }
  </div>
}

view Orders() {
  <div class="orders" role="group" aria-label="Turning order">
    for order in Order.all {
      <button
        class="plain"
        aria-label={title_of(order.name)}
        aria-pressed={order == toolbox.order}
        on.click={toolbox.set_order(order)}
      >
        <Chip hex={palette.paint_hex(order)}/>
        {title_of(order.name)}
        <small>{order.round.map(arrow_for).join("")}</small>
      </button>
    }
  </div>
}

view Sides() {
  <div class="orders" role="group" aria-label="Direction">
    for side in Side.all {
      <button
        class="plain"
        aria-label={title_of(side.name)}
        aria-pressed={side == toolbox.side}
        on.click={toolbox.set_side(side)}
      >
        <Chip hex={palette.aim_hex(side)}/>
        {title_of(side.name)}
        <small>{arrow_for(side)}</small>
      </button>
    }
  </div>
}

view Chip(hex: u32) {
  <span
    class="chip-of-color"
    style.background-color="rgb({hex >> 16} {(hex >> 8) & 255} {hex & 255})"
  ></span>
}

fn title_of(name: Str) -> Text { name[..1].upper_ascii() + name[1..] }

pub table arrow_for(side: Side) -> Str {
  :north => "↑"
  :east  => "→"
  :south => "↓"
  :west  => "←"
}
