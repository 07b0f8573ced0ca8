// What the page knows of the floors on the shelf, and what a collector can do with them.
import crc
import widgets/dialog
import widgets/toasts
import ./downloads
import ./engine
import ./floor_file
import ./names { Name }
import ./persistence
import ./preview { Preview }
import ./shelf
import ./studio

// The checksum is of the file that was previewed.
pub type Condition = unread | damaged | sound(preview: Preview, checksum: u32)

pub data ListedFloor { key id: Text, stored_as: Text, condition: Condition }

pub fn ListedFloor.name(self) -> Text {
  if @condition is :sound(preview, _) { preview.exhibit.title() } else { @stored_as }
}

pub type Listing = unread | refused | listed

pub var is_open = false
pub var listing = Listing.unread
pub var floors = List<ListedFloor>()

// The floor whose new name is being asked for, and why the last answer wouldn't do.
pub var renaming: ListedFloor? = none
pub var renaming_problem = ""

pub fn show() { @is_open = true }
pub fn close() { @is_open = false }

pub live is_at_risk = not @floors.is_empty() and not persistence.is_promised

task check_promise {
  run while @is_open

  await persistence.look_for_promise()
}

// The names show at once, and the pictures follow one by one.
task read_shelf {
  run while @is_open
  restart on shelf.changes

  stored = await shelf.list() else {
    (@listing, @floors) = (:refused, [])
    return
  }

  earlier = Map.of(@floors, floor => (floor.id, floor.condition))
  in_order = stored.sorted_by(item => names.alphabetical(item.name))
  @floors = in_order.map(item => ListedFloor {
    id: item.key,
    stored_as: item.name,
    condition: copy (earlier.get(item.key) else :unread),
  })

  @listing = :listed
  for k, item in in_order {
    bytes = await Files.read_bytes(item.file) else []
    checksum = crc.crc32c(0, bytes)
    if @floors[k].condition is :sound(_, known) and known == checksum { continue }
    @floors[k].condition = :sound(engine.preview_of(bytes), checksum) catch _ { :damaged }
  }
}

// Another tab may have changed a floor since it was listed, so this reads it afresh.
fn fetch(floor: ListedFloor) -> (List<u8>, Preview)? {
  bytes = await shelf.bytes_of(floor.id) else {
    complain("“{floor.name()}” couldn't be read.")
    return none
  }

  preview = engine.preview_of(bytes) catch refusal {
    complain("“{floor.name()}” couldn't be read. {refusal.reason()}")
    return none
  }

  (bytes, preview)
}

fn complain(message: Str) { toasts.show(message, kind: :error, duration: 10s) }

pub action open(floor: ListedFloor) {
  skip if running

  (bytes, preview) = await fetch(floor) else return
  studio.open_file(bytes, preview)
  close()
}

pub action export_file(floor: ListedFloor) {
  overlap if running

  (bytes, preview) = await fetch(floor) else return
  downloads.offer_floor(preview.exhibit.title(), bytes)
}

pub action import_file(file: File) {
  queue if running

  not_imported = "“{Files.name(file)}” wasn't imported."

  // One byte too many is enough to refuse a file, which might be a whole film.
  bytes = await Files.read_bytes(Files.slice(file, 0, floor_file.largest_file + 1)) else {
    complain("{not_imported} The file couldn't be read.")
    return
  }

  preview = engine.preview_of(bytes) catch refusal {
    complain("{not_imported} {refusal.reason()}")
    return
  }

  wanted = Name.of(preview.exhibit.title()) catch objection {
    complain("{not_imported} The floor's name won't do. {objection.reason}")
    return
  }

  (name, renamed) = await add_unique(wanted, bytes)
  studio.open_file(renamed, Preview { ..preview, exhibit: preview.exhibit.named(name.text) })
  close()
}

// Returns the name that the floor was given, and its file under that name.
fn add_unique(wanted: Name, bytes: [u8]) -> (Name, List<u8>) {
  var taken = await shelf.keys() else []
  loop {
    name = wanted.made_unique(taken)
    renamed = engine.renamed(bytes, name.text) catch _ { panic("the file has been previewed") }
    match await shelf.add(name, renamed) {
      :name_in_use => {
        // Another tab has just taken it.
        taken.push(name.key())
        continue
      }
      :done => {
        persistence.ask_for_promise()
        toasts.show("“{name.text}” is in My floors.", kind: :success)
      }
      else => complain("“{name.text}” is open, but wasn't kept. {shelf.no_room}")
    }

    return (name, renamed)
  }
}

pub action remove(floor: ListedFloor) {
  skip if running

  is_agreed = await dialog.confirm(
    "Remove “{floor.name()}”?",
    detail: "Undo won't bring it back.",
    accept: "Remove",
    is_destructive: true,
  )

  if is_agreed and await shelf.remove(floor.id) != :done {
    complain("This browser wouldn't remove “{floor.name()}”.")
  }
}

pub fn begin_renaming(floor: ListedFloor) { (@renaming, @renaming_problem) = (floor, "") }

pub fn cancel_renaming() {
  if not rename.running { @renaming = none }
}

pub action rename(floor: ListedFloor, typed: Text) {
  skip if running

  name = Name.of(typed) catch objection {
    @renaming_problem = objection.reason
    return
  }

  @renaming_problem = match await shelf.rename(floor.id, name) {
    :name_in_use => "Another of your floors has that name."
    :refused => "It wasn't renamed. {shelf.no_room}"
    :unreadable => "That floor can't be read any more."
    :done => {
      if names.are_same(studio.exhibit.title(), floor.name()) { studio.give_name(name.text) }
      @renaming = none
      ""
    }
  }
}
