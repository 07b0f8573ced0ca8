// The keyboard's shortcuts, and the sheet that explains them and the floor.
import widgets/dialog
import widgets/shortcuts { Command }
import ./album
import ./double_clicks
import ./engine
import ./faces { Coloring }
import ./keeping
import ./studio
import ./toolbox { Tool }
import ./viewer

type Shortcut = take_up(Tool) | ask(engine.Command) | pause | next_coloring | save | keep | help

const commands: List<Command<Shortcut>> = [
  Command { id: :take_up(:look), label: "Look", keys: "l" },
  Command { id: :take_up(:spring), label: "Spring", keys: "s" },
  Command { id: :take_up(:wall), label: "Wall", keys: "w" },
  Command { id: :take_up(:ring), label: "Ring", keys: "r" },
  Command { id: :take_up(:paint), label: "Paint", keys: "p" },
  Command { id: :take_up(:aim), label: "Aim", keys: "a" },
  Command { id: :take_up(:erase), label: "Erase", keys: "e" },
  Command { id: :pause, label: "Pause or resume", keys: "k" },
  Command { id: :ask(:undo), label: "Undo", keys: "z" },
  Command { id: :ask(:undo), label: "Undo", keys: "mod+z" },
  Command { id: :ask(:top_up(1000)), label: "Pour 1,000 more", keys: "m" },
  Command { id: :ask(:sweep), label: "Start over", keys: "o" },
  Command { id: :ask(:open_next), label: "Next floor", keys: "n" },
  Command { id: :next_coloring, label: "Next coloring", keys: "c" },
  Command { id: :save, label: "Save a picture", keys: "d" },
  Command { id: :keep, label: "Keep this floor", keys: "mod+s" },
  Command { id: :help, label: "Help", keys: "?" },
]

var listener = shortcuts.Listener()
var is_open = false

pub fn open() { @is_open = true }

// Returns whether the key is a shortcut.
pub fn hear(key: KeyEvent) -> ignorable Bool {
  shortcut = @listener.press(key, commands) else return false
  match shortcut {
    :take_up(tool) => toolbox.take_up(tool)
    :ask(command) => if not key.repeat or studio.may_repeat(command) { studio.ask(command) }
    :pause => studio.set_paused(not studio.is_paused)
    :next_coloring =>
      viewer.set_coloring(Coloring.all[(Int(viewer.coloring) + 1) % Coloring.all.size])
    :save => album.request_picture()
    :keep => keeping.begin()
    :help => open()
  }

  true
}

pub view Help() {
  if @is_open {
    <dialog.Dialog
      class="help"
      aria-label="How it works"
      on.close={@is_open = false}
      on.pointerdown={double_clicks.press(event)}
    >
      <h2 tabindex="-1" autofocus>"How it works"</h2>
      <p>
        "Every tile carries an arrow. A grain stops on the first vacant tile that it finds. "
        "An occupied tile turns its arrow one notch, and sends the grain that way. "
        "That's all, and none of it is random."
      </p>
      <p>
        "A tile's shade shows where its arrow points, from dark for north to pale for west. "
        "Its glaze shows whose territory it's in. Each grain wins one tile for its color, and gold seams run where territories meet."
      </p>
      <p>
        "An arrow begins by pointing north, or as you last aimed it. "
        "To keep its counts even, a tile may finish its round before it takes a new aim. To take one away, aim north."
      </p>
      <p>
        "Zoom in and slow the pace to follow a single grain. To lay out a floor of your own, pause first."
      </p>
      <p>
        "To work by keyboard, Tab to the floor. The arrow keys move over it, by ten tiles with Shift, and Enter uses the tool. "
        "A line or a ring takes Enter at each end, and Escape drops it."
      </p>
      <p>
        "Keep stores the floor in this browser, just as it stands. "
        "My floors is where you open, rename or remove what you've kept, export a floor as a file, or import someone else's. "
        "There the arrow keys or a name's first letters find a floor, Enter opens it, and Tab goes on to its other buttons."
      </p>
      <shortcuts.Sheet commands={commands}/>
      <button on.click={@is_open = false}>"Close"</button>
    </dialog.Dialog>
  }
}
