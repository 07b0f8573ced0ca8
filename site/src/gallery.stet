// The dialog in which a collector browses My floors.
import browser
import icons { Icon }
import uploads
import widgets/list_keys
import ./double_clicks
import ./my_floors { ListedFloor }
import ./name_form { NameForm }
import ./preview { Thumbnail }

// A picture of fewer tiles than this is enlarged, and would blur if it were smoothed.
const fewest_smoothed = 120

// The place in the list of the floor that has the focus.
var current: Size? = none
var typeahead = list_keys.Typeahead()

// The arrows move among the floors, and typing finds one by its first letters.
fn hear(key: KeyEvent) {
  if key.ctrl or key.alt or key.meta { return }
  floors = my_floors.floors
  var target = if @current is some(k) and k < floors.size { some(k) } else { none }
  if list_keys.move_for(key.key, :row) is some(move) {
    target = moved(move, target)
  } else if list_keys.move_for(key.key, :column) is some(move) {
    for _ in 0..if target is none { 1 } else { columns() } { target = moved(move, target) }
  } else if @typeahead.add(key.key, key.time_stamp) {
    target = @typeahead.item_named(target, floors.size, k => floors[k].name())
  } else {
    return
  }

  key.prevent_default()
  if target is some(k) { Window.focus("floor-{k}") }
}

fn moved(move: list_keys.Move, from: Size?) -> Size? {
  floors = my_floors.floors
  list_keys.item_after(move, from, floors.size, :stop, k => floors[k].condition is not :damaged)
}

// This has to agree with style.css.
fn columns() -> Int {
  if Window.matches_media("(max-width: 700px)") { 2 } else { 4 }
}

pub view Gallery() {
  if my_floors.is_open {
    <double_clicks.Dialog
      class="gallery"
      aria-label="My floors"
      on.close={my_floors.close()}
      on.keydown={hear(event)}
    >
      <header class="line" on.focusin={@current = none}>
        <h2 class="grow" tabindex="-1" autofocus>"My floors"</h2>
        <uploads.FileButton
          multiple={false}
          on.files={for file in value { my_floors.import_file(file) }}
        >
          <Icon name={icons.upload}/>"Import"
        </uploads.FileButton>
        <button class="ghost icon" aria-label="Close" on.click={my_floors.close()}>
          <Icon name={icons.x}/>
        </button>
      </header>
      if my_floors.listing == :refused {
        <p class="empty">"This browser doesn't let the page store floors."</p>
      } else if my_floors.listing == :listed and my_floors.floors.is_empty() {
        <p class="empty">
          "Nothing here yet. Press Keep when you've made a floor that you like, or import one."
        </p>
      }
      if my_floors.is_at_risk {
        <p class="hint">"This browser may clear your floors. Export makes a safe copy."</p>
      }
      <ul tabindex="-1">
        for k, floor in my_floors.floors { <FloorItem floor={floor} place={k}/> }
      </ul>
    </double_clicks.Dialog>
  }
  if my_floors.renaming is some(floor) {
    <NameForm
      title="Rename this floor"
      verb="Rename it"
      offered={floor.name()}
      problem={my_floors.renaming_problem}
      on.name={my_floors.rename(floor, value)}
      on.close={my_floors.cancel_renaming()}
    />
  }
}

view FloorItem(floor: ListedFloor, place: Size) {
  <li on.focusin={@current = place}>
    <button
      id="floor-{place}"
      class="plain cover"
      aria-label="Open {floor.name()}"
      disabled={floor.condition is :damaged}
      on.click={my_floors.open(floor)}
    >
      match floor.condition {
        :sound(preview, checksum) => <Miniature key={checksum} thumbnail={preview.thumbnail}/>
        :damaged => <Icon name={icons.image_off}/>
        :unread => <span class="spinner"></span>
      }
    </button>
    <h3>{floor.name()}</h3>
    <div class="line">
      <p class="grow">
        match floor.condition {
          :sound(preview, _) => "{preview.settled.with_noun("grain", "grains")}"
          :damaged => <span class="danger">"Damaged"</span>
          :unread => "…"
        }
      </p>
      if floor.condition is not :damaged {
        <FloorButton
          verb="Rename"
          floor={floor}
          icon={icons.pencil}
          on.click={my_floors.begin_renaming(floor)}
        />
        <FloorButton
          verb="Export"
          floor={floor}
          icon={icons.download}
          on.click={my_floors.export_file(floor)}
        />
      }
      <FloorButton
        verb="Remove"
        floor={floor}
        icon={icons.trash_2}
        on.click={my_floors.remove(floor)}
      />
    </div>
  </li>
}

view FloorButton(verb: Str, floor: ListedFloor, icon: icons.Drawing, ...button) {
  <button class="ghost icon small" aria-label="{verb} {floor.name()}" data-tip={verb} ...>
    <Icon name={icon}/>
  </button>
}

view Miniature(thumbnail: Thumbnail) {
  fn paint(canvas: HTMLCanvasElement) {
    pen = canvas.get_context("2d") else return
    bytes = Uint8ClampedArray(Uint32Array(thumbnail.pixels).buffer)
    pen.put_image_data(ImageData(bytes, thumbnail.width), 0, 0)
  }

  <canvas
    width={thumbnail.width}
    height={thumbnail.height}
    class.coarse={max(thumbnail.width, thumbnail.height) < fewest_smoothed}
    on.mount={paint(element)}
  ></canvas>
}
