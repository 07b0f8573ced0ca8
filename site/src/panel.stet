// The panel beside the floor.
import icons { Icon }
import widgets/menus
import ./album
import ./engine { Survey }
import ./faces { Coloring }
import ./help
import ./keeping
import ./mosaic { Flow }
import ./my_floors
import ./pace
import ./scenes { Scene }
import ./shortcut_keys
import ./studio
import ./tool_panel { Tools }
import ./viewer

pub view Panel() {
  <aside class="panel">
    <h1>"Turnstiles " <small>"in every cell"</small></h1>
    <Collection/>
    <Pouring/>
    <Tools/>
    <Colorings/>
    <Ledger survey={studio.survey}/>
  </aside>
}

view Collection() {
  <section class="collection" aria-label="Collection">
    <div class="line">
      <menus.Select aria-label="Floor" class="grow" on.keydown={pass_on_shortcut(event)}>
        view label() { <span class="floor-name">{studio.exhibit.title()}</span> }
        for scene in Scene.all {
          <menus.Option
            selected={studio.exhibit == :built_in(scene)}
            on.click={studio.ask(:open(scene))}
          >
            {scene.title}
          </menus.Option>
        }
      </menus.Select>
      <label data-tip="Go on to the next floor when this one is finished">
        <input
          type="checkbox"
          role="switch"
          checked={studio.is_touring}
          on.change={studio.set_touring(checked)}
        />
        "Tour"
      </label>
    </div>
    <div class="line">
      <button class="grow" data-tip="Keep this floor as it stands" on.click={keeping.begin()}>
        <Icon name={icons.bookmark_plus}/>"Keep"
      </button>
      <button class="grow" on.click={my_floors.show()}>
        <Icon name={icons.layout_grid}/>"My floors"
      </button>
    </div>
    <p class="caption">{studio.exhibit.caption()}</p>
  </section>
}

// The menu keeps the focus after a choice, and opens at any letter. But a shortcut comes first.
action pass_on_shortcut(key: KeyEvent) {
  overlap if running

  if not shortcut_keys.hear(key) { return }
  key.stop_propagation()
  await next_draw()
  menus.close_menu()
}

view Pouring() {
  <section aria-label="Pouring">
    <div class="line">
      <button
        class="icon"
        aria-label={if studio.is_paused { "Resume" } else { "Pause" }}
        data-tip={if studio.is_paused { "Resume" } else { "Pause" }}
        on.click={studio.set_paused(not studio.is_paused)}
      >
        <Icon name={if studio.is_paused { icons.play } else { icons.pause }}/>
      </button>
      <Icon name={icons.snail}/>
      <input
        type="range"
        class="grow"
        aria-label="Pace"
        min="0"
        max={pace.fastest}
        value={studio.tempo.level.round()}
        on.input={studio.set_pace(value)}
      />
      <Icon name={icons.rabbit}/>
      <button
        data-tip="Take back the last step"
        disabled={not studio.can_undo}
        on.click={studio.ask(:undo)}
      >
        "Undo"
      </button>
    </div>
    <div class="line">
      for grains in [Size(1), 1000, 10_000] {
        <button
          class="grow"
          data-tip="Pour this many more from every spring"
          disabled={studio.survey.springs.is_empty()}
          on.click={studio.ask(:top_up(grains))}
        >
          "+{grains.with_commas()}"
        </button>
      }
      <button
        class="icon"
        aria-label="Start over"
        data-tip="Sweep up the grains and start over"
        on.click={studio.ask(:sweep)}
      >
        <Icon name={icons.rotate_ccw}/>
      </button>
    </div>
  </section>
}

view Colorings() {
  <section class="colorings" aria-label="Picture">
    <div class="segmented" role="group" aria-label="Coloring">
      for coloring in Coloring.all {
        <button
          aria-pressed={coloring == viewer.coloring}
          data-tip={coloring.hint}
          on.click={viewer.set_coloring(coloring)}
        >
          {coloring.title}
        </button>
      }
    </div>
    <div class="line">
      <button class="ghost grow" on.click={album.request_picture()}>
        <Icon name={icons.download}/>"Save a picture"
      </button>
      <button class="ghost grow" on.click={help.open()}><Icon name={icons.info}/>"Help"</button>
    </div>
  </section>
}

view Ledger(survey: Survey) {
  <section class="ledger" aria-label="Ledger">
    <dl>
      <div><dt>"Poured"</dt><dd>{survey.poured.with_commas()}</dd></div>
      <div><dt>"Settled"</dt><dd>{survey.settled.with_commas()}</dd></div>
      <div><dt>"Traveling"</dt><dd>{survey.travelers.size.with_commas()}</dd></div>
    </dl>
    <p>{describe_springs(survey.springs.map(((_, flow)) => flow))}</p>
    if survey.walled_in > 0 {
      <p class="trouble">"{survey.walled_in.with_noun("grain", "grains")} walled in"</p>
    }
    if survey.is_stuck {
      <p class="trouble">"Grains can't climb out of falling paint. Repainting frees them."</p>
    }
  </section>
}

table words_for(flow: Flow) -> Str {
  :waiting => "waiting"
  :pouring => "pouring"
  :stuck   => "stuck"
  :dry     => "run dry"
  :full    => "out of room"
}

fn describe_springs(flows: [Flow]) -> Text {
  if flows.is_empty() { return "No springs yet" }
  parts = Flow.all
    .filter(flow => flows.has(flow))
    .map(flow => "{flows.count(other => other == flow)} {words_for(flow)}")
  "Springs: {parts.join(", ")}"
}

expect describe_springs([:dry, :pouring, :full, :dry])
  == "Springs: 1 pouring, 2 run dry, 1 out of room"
