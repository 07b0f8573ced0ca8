// The shortcuts, which work anywhere on the page. The floor's own keys are in hand.stet.
import widgets/shortcuts { Command }
import ./album
import ./engine
import ./faces { Coloring }
import ./help
import ./keeping
import ./studio
import ./toolbox { Tool }
import ./viewer

pub type Shortcut = take_up(Tool) | ask(engine.Command) | pause | next_coloring | save | keep | help

pub const commands: List<Command<Shortcut>> = [
  Command { id: :take_up(:look), label: "Look", keys: "l" },
  Command { id: :take_up(:spring), label: "Spring", keys: "s" },
  Command { id: :take_up(:wall), label: "Wall", keys: "w" },
  Command { id: :take_up(:ring), label: "Ring", keys: "r" },
  Command { id: :take_up(:paint), label: "Paint", keys: "p" },
  Command { id: :take_up(:aim), label: "Aim", keys: "a" },
  Command { id: :take_up(:erase), label: "Erase", keys: "e" },
  Command { id: :pause, label: "Pause or resume", keys: "k" },
  Command { id: :ask(:undo), label: "Undo", keys: "z" },
  Command { id: :ask(:undo), label: "Undo", keys: "mod+z" },
  Command { id: :ask(:top_up(1000)), label: "Pour 1,000 more", keys: "m" },
  Command { id: :ask(:sweep), label: "Start over", keys: "o" },
  Command { id: :ask(:open_next), label: "Next floor", keys: "n" },
  Command { id: :next_coloring, label: "Next coloring", keys: "c" },
  Command { id: :save, label: "Save a picture", keys: "d" },
  Command { id: :keep, label: "Keep this floor", keys: "mod+s" },
  Command { id: :help, label: "Help", keys: "?" },
]

var listener = shortcuts.Listener()

// Returns whether the key is a shortcut.
pub fn hear(key: KeyEvent) -> ignorable Bool {
  shortcut = @listener.press(key, commands) else return false
  match shortcut {
    :take_up(tool) => toolbox.take_up(tool)
    :ask(command) => if not key.repeat or studio.may_repeat(command) { studio.ask(command) }
    :pause => studio.set_paused(not studio.is_paused)
    :next_coloring =>
      viewer.set_coloring(Coloring.all[(Int(viewer.coloring) + 1) % Coloring.all.size])
    :save => album.request_picture()
    :keep => keeping.begin()
    :help => help.open()
  }

  true
}
