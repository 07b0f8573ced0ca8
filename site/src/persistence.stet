// The browser's promise to hold what's on the shelf for good.

// Only `ask` may put a question to the collector.
pub port Persistence {
  is_promised() within forever -> yes | no
  ask() within forever -> yes | no
}

// Until the browser promises otherwise, it's free to clear all that's stored.
pub var is_promised = false

pub fn look_for_promise() { @is_promised = await Persistence.is_promised() is :yes }

// Keep and Import call this once they've stored a floor. The collector may never answer, so nothing
// waits on it.
pub action ask_for_promise() {
  overlap if running

  await look_for_promise()
  if not @is_promised and await Persistence.ask() is :yes { @is_promised = true }
}
