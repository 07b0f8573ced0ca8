// What the page knows of the floors on the shelf, and what a collector can do with them.
import crc
import widgets/toasts
import ./engine
import ./names
import ./preview { Preview }
import ./shelf
import ./studio

// The checksum is of the file that was previewed.
pub type Condition = unread | damaged | sound(preview: Preview, checksum: u32)

pub data Card { key id: Text, stored_as: Text, condition: Condition }

pub fn Card.name(self) -> Text {
  if @condition is :sound(preview, _) { preview.exhibit.title() } else { @stored_as }
}

pub type Listing = unread | refused | listed

pub var is_open = false
pub var listing = Listing.unread
pub var cards = List<Card>()

pub fn show() { @is_open = true }
pub fn close() { @is_open = false }

// The names show at once, and the pictures follow one by one.
task read_shelf {
  run while @is_open
  restart on shelf.changes

  stored = await shelf.list() else {
    (@listing, @cards) = (:refused, [])
    return
  }

  earlier = Map.of(@cards, card => (card.id, card.condition))
  in_order = stored.sorted_by(item => names.alphabetical(item.name))
  @cards = in_order.map(item => Card {
    id: item.key,
    stored_as: item.name,
    condition: copy (earlier.get(item.key) else :unread),
  })

  @listing = :listed
  for k, item in in_order {
    bytes = await Files.read_bytes(item.file) else []
    checksum = crc.crc32c(0, bytes)
    if @cards[k].condition is :sound(_, known) and known == checksum { continue }
    @cards[k].condition = :sound(engine.preview_of(bytes), checksum) catch _ { :damaged }
  }
}

// Another tab may have changed a floor since it was listed, so this reads it afresh.
fn fetch(card: Card) -> (List<u8>, Preview)? {
  bytes = await shelf.bytes_of(card.id) else {
    complain("“{card.name()}” couldn't be read.")
    return none
  }

  preview = engine.preview_of(bytes) catch refusal {
    complain("“{card.name()}” couldn't be read. {refusal.reason()}")
    return none
  }

  (bytes, preview)
}

fn complain(message: Str) { toasts.show(message, kind: :error, duration: 10s) }

pub action open(card: Card) {
  skip if running

  (bytes, preview) = await fetch(card) else return
  studio.open_file(bytes, preview)
  close()
}
