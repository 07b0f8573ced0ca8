// The sheet that explains the floor, and lists the shortcuts.
import widgets/shortcuts
import ./double_clicks
import ./shortcut_keys

var is_open = false

pub fn open() { @is_open = true }

pub view Help() {
  if @is_open {
    <double_clicks.Dialog class="help" aria-label="How it works" on.close={@is_open = false}>
      <h2 tabindex="-1" autofocus>"How it works"</h2>
      <p>
        "Every tile carries an arrow. A grain stops on the first vacant tile that it finds. "
        "An occupied tile turns its arrow one notch, and sends the grain that way. "
        "That's all, and none of it is random."
      </p>
      <p>
        "A tile's shade shows where its arrow points, from dark for north to pale for west. "
        "Its glaze shows whose territory it's in. Each grain wins one tile for its color, and gold seams run where territories meet."
      </p>
      <p>
        "An arrow begins by pointing north, or as you last aimed it. "
        "To keep its counts even, a tile may finish its round before it takes a new aim. To take one away, aim north."
      </p>
      <p>
        "Zoom in and slow the pace to follow a single grain. To lay out a floor of your own, pause first."
      </p>
      <p>
        "To work by keyboard, Tab to the floor. The arrow keys move over it, by ten tiles with Shift, and Enter uses the tool. "
        "A line or a ring takes Enter at each end, and Escape drops it."
      </p>
      <p>
        "Keep stores the floor in this browser, just as it stands. "
        "My floors is where you open, rename or remove what you've kept, export a floor as a file, or import someone else's. "
        "There the arrow keys or a name's first letters find a floor, Enter opens it, and Tab goes on to its other buttons."
      </p>
      <shortcuts.Sheet commands={shortcut_keys.commands}/>
      <button on.click={@is_open = false}>"Close"</button>
    </double_clicks.Dialog>
  }
}
