// The page: a floor to watch and work on, and a panel beside it.
import site
import widgets/tooltips
import ./panel { Panel }
import ./stage { Stage }

const config = site.Config { wasm: ["site/src/engine"] }

view Page() {
  <main class="studio dark">
    <Panel/>
    <Stage/>
    <tooltips.Tooltips/>
  </main>
}
