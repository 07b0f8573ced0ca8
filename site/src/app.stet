// The page: a floor to watch and work on, and a panel beside it.
import site
import widgets/dialog
import widgets/toasts
import widgets/tooltips
import ./double_clicks
import ./downloads
import ./gallery { Gallery }
import ./help
import ./keeping { Keeping }
import ./panel { Panel }
import ./persistence { Persistence }
import ./shelf { BrowserPersistence }
import ./shortcut_keys
import ./stage { Stage }

const config = site.Config { wasm: ["site/src/engine"] }

with Persistence = BrowserPersistence {}

// So every file that's downloaded has a name that fits on a disk.
claim never uses Files.download except [downloads.offer]

view Page() {
  <main
    class="studio dark"
    on.keydown={shortcut_keys.hear(event)}
    on.pointerdown={double_clicks.press(event)}
    on.pointerup={double_clicks.lift(event)}
  >
    <Panel/>
    <Stage/>
    <help.Help/>
    <Keeping/>
    <Gallery/>
    <dialog.ConfirmDialog/>
    <toasts.ToastList/>
    <tooltips.Tooltips/>
  </main>
}
