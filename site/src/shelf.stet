// Where the browser keeps the collector's floors. Each is a file of its own, under its name's key,
// so that storing one can't disturb another.
import browser
import storage
import ./engine
import ./floor_file { extension }
import ./names { Name }
import ./persistence { Persistence }

const folder = "floors/"

pub type Outcome = done | name_in_use | refused | unreadable

// The browser doesn't say why it refused.
pub const no_room = "This browser has no room for it, or refuses to store it."

// It goes up whenever this tab or another may have changed what's stored.
pub var changes = 0
live other_tabs = storage.watch(folder, on.outside_change: @changes += 1)

// A lock's callback has no result, so it leaves its outcome here, under the number of its turn.
var turns = 0
var outcomes = Map<Int, Outcome>()

fn as_file(name: Str, bytes: [u8]) -> File {
  Files.from_bytes(name + extension, floor_file.media_type, bytes)
}

// The name is the stored file's, so that even a damaged floor has one.
pub data Item { key: Text, name: Text, file: File }

// It's none if the browser refuses.
pub fn list() -> List<Item>? {
  (try await Storage.files(folder)).map(((path, file)) => {
    (key, file_name) = (path[folder.size..], Files.name(file))
    name = file_name.strip_suffix(extension) else key
    Item { key, name, file }
  })
}

pub fn keys() -> List<Text>? { (try await list()).map(item => item.key) }

pub fn bytes_of(key: Str) -> List<u8>? {
  :found(file) = await Storage.get_file(folder + key) else return none
  await Files.read_bytes(file)
}

// It never replaces a floor.
pub fn add(name: Name, bytes: [u8]) -> Outcome {
  await in_turn(() => await put_if_free(folder + name.key(), as_file(name.text, bytes)))
}

pub fn overwrite(name: Name, bytes: [u8]) -> Outcome {
  await in_turn(() => await put(folder + name.key(), as_file(name.text, bytes)))
}

pub fn rename(key: Str, name: Name) -> Outcome { await in_turn(() => await move(key, name)) }

pub fn remove(key: Str) -> Outcome { await in_turn(() => await put(folder + key, none)) }

// If the tab closes partway, the floor is there under both names, and never under neither.
fn move(key: Str, name: Name) -> Outcome {
  claim before put(_, file) { file is not none or put_if_free returned :done }

  bytes = await bytes_of(key) else return :unreadable
  file = as_file(name.text, engine.renamed(bytes, name.text) catch _ { return :unreadable })
  if name.key() == key { return await put(folder + key, file) }
  outcome = await put_if_free(folder + name.key(), file)
  if outcome == :done { await put(folder + key, none) } else { outcome }
}

// Tabs take turns, or two could each find a name free and then both store under it.
fn in_turn(change: fn() -> Outcome) -> Outcome {
  @turns += 1
  turn = copy @turns
  _ = await navigator.locks.request(folder, _ => {
    outcome = await change()
    @outcomes[turn] = outcome
  }) catch _ {}

  @changes += 1
  @outcomes.swap_remove(turn) else :refused
}

fn put_if_free(key: Str, file: File) -> Outcome {
  claim before Storage.set_file(written, _) { last Storage.get_file(written) returned :missing }
  claim (result == :done) == (Storage.set_file returned true)

  match await Storage.get_file(key) {
    :missing => await put(key, file)
    :found(_) => :name_in_use
    :failed(_) => :refused
  }
}

// If it fails, whatever was there stays.
fn put(key: Str, file: File?) -> Outcome {
  claim (result == :done) == (Storage.set_file returned true)

  if await Storage.set_file(key, file) { :done } else { :refused }
}

// persistence.stet decides when to ask for the browser's promise. These two calls are here since
// package.stet lets no other file reach the browser's storage.
pub data BrowserPersistence {}

pub BrowserPersistence is Persistence {
  fn is_promised(self) -> Persistence.is_promised {
    if (await navigator.storage.persisted() catch _ { false }) { :yes } else { :no }
  }

  fn ask(self) -> Persistence.ask {
    if (await navigator.storage.persist() catch _ { false }) { :yes } else { :no }
  }
}
