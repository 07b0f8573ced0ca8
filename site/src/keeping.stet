// Keeps the floor that's on the screen, under a name that it asks for.
import icons { Icon }
import widgets/dialog
import widgets/toasts
import ./downloads
import ./engine { Engine }
import ./floor_file { Refusal }
import ./hand
import ./name_form { NameForm }
import ./names { Name }
import ./persistence
import ./shelf
import ./studio
import ./viewer

pub var is_open = false
var offered = ""
var problem = ""

// What the browser wouldn't store.
var unkept: (Name, List<u8>)? = none

// A request for the floor's file, and then its answer.
type Capture = idle | wanted(Name) | taken(List<u8>) | failed(Refusal)

var capture = Capture.idle

pub live needs_engine = @capture is :wanted(_)

// Answers a request, if one is waiting. The stage calls this, with a GPU or without.
pub fn serve(handle: Engine) {
  :wanted(name) = copy @capture else return
  @capture = :taken(engine.file_of(handle, name.text, viewer.coloring)) catch refusal {
    :failed(refusal)
  }
}

pub action begin() {
  restart if running

  (@is_open, @offered, @problem, @unkept) = (true, "", "", none)
  hand.take_away()
  studio.set_touring(false)

  // If the browser refuses, the collector hears of it once there's a file to offer.
  taken = await shelf.keys() else []
  @offered = if studio.exhibit is :mine(name, _) { name } else { names.first_unused(taken).text }
}

action keep_as(typed: Text) {
  skip if running

  (@problem, @unkept) = ("", none)
  name = Name.of(typed) catch objection {
    @problem = objection.reason
    return
  }

  bytes = await floor_named(name) catch refusal {
    @problem = "It wasn't kept. {refusal.reason()}"
    return
  }

  var outcome = await shelf.add(name, bytes)
  if outcome == :name_in_use {
    is_agreed = await dialog.confirm(
      "Replace “{name.text}”?",
      detail: "My floors already has a floor of that name, which would be lost.",
      accept: "Replace",
      decline: "Don't replace",
      is_destructive: true,
    )

    if not is_agreed { return }
    outcome = await shelf.overwrite(name, bytes)
  }

  if outcome == :done {
    persistence.ask_for_promise()
    studio.give_name(name.text)
    @is_open = false
    toasts.show("“{name.text}” is in My floors.", kind: :success)
  } else {
    @problem = "It wasn't kept. {shelf.no_room}"
    @unkept = (name, bytes)
  }
}

fn floor_named(name: Name) -> List<u8> fails Refusal {
  @capture = :wanted(name)
  await until not @needs_engine
  match replace(edit @capture, :idle) {
    :taken(bytes) => bytes
    :failed(refusal) => fail refusal
    :idle | :wanted(_) => panic("only the stage answers a request")
  }
}

// The floor mustn't change while it's being stored, or another might be given its name.
fn cancel() {
  if not keep_as.running { @is_open = false }
}

pub view Keeping() {
  if @is_open {
    <NameForm
      title="Keep this floor"
      verb="Keep it"
      offered={@offered}
      problem={@problem}
      on.name={keep_as(value)}
      on.close={cancel()}
    >
      if @unkept is some((name, bytes)) {
        <button type="button" on.click={downloads.offer_floor(name.text, bytes)}>
          <Icon name={icons.download}/>"Download it as a file"
        </button>
      }
    </NameForm>
  }
}
