// Where the browser keeps the collector's floors. Each is a file of its own, under its name's key,
// so that storing one can't disturb another.
import browser
import ./names { Name }

const folder = "floors/"
pub const extension = ".floor"

// The browser doesn't say whether it refused for want of room.
pub type Outcome = done | name_in_use | refused

// A lock's callback has no result, so it leaves its outcome here, under the number of its turn.
var turns = 0
var outcomes = Map<Int, Outcome>()

pub fn as_file(name: Name, bytes: [u8]) -> File {
  Files.from_bytes(name.text + extension, "application/octet-stream", bytes)
}

// Each floor's key and file. It's none if the browser refuses.
pub fn list() -> List<(Text, File)>? {
  (try await Storage.files(folder)).map(((key, file)) => (key[folder.size..], file))
}

pub fn keys() -> List<Text>? { (try await list()).map(((key, _)) => key) }

// It never replaces a floor.
pub fn add(name: Name, bytes: [u8]) -> Outcome {
  await in_turn(() => await put_if_free(folder + name.key(), as_file(name, bytes)))
}

pub fn overwrite(name: Name, bytes: [u8]) -> Outcome {
  await in_turn(() => await put(folder + name.key(), as_file(name, bytes)))
}

// Tabs take turns, or two could each find a name free and then both store under it.
fn in_turn(change: fn() -> Outcome) -> Outcome {
  @turns += 1
  turn = copy @turns
  _ = await navigator.locks.request(folder, _ => {
    outcome = await change()
    @outcomes[turn] = outcome
  }) catch _ {}

  @outcomes.swap_remove(turn) else :refused
}

fn put_if_free(key: Str, file: File) -> Outcome {
  claim before Storage.set_file(written, _) { last Storage.get_file(written) returned :missing }

  match await Storage.get_file(key) {
    :missing => await put(key, file)
    :found(_) => :name_in_use
    :failed(_) => :refused
  }
}

// If it fails, whatever was there stays.
fn put(key: Str, file: File?) -> Outcome {
  if await Storage.set_file(key, file) { :done } else { :refused }
}
