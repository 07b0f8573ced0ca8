// The dialog that asks for a floor's name.
import browser
import widgets/dialog
import widgets/shortcuts

// `offered` may come a moment after the dialog opens. `problem` is empty if there's none.
pub view NameForm(
  title: Str,
  verb: Str,
  offered: Str,
  problem: Str,
  on.name: Text,
  on.close,
  children: view(),
) {
  var typed = ""

  // The offer is selected, so that typing replaces it.
  task make_offer {
    restart on offered

    if not @typed.is_empty() { return }
    @typed = offered
    await next_draw()
    document.element("input#floor-name").select()
  }

  // Its presses reach the page, where double_clicks hears them, so it needs no wrapper from there.
  <dialog.AlertDialog
    class="naming"
    aria-label={title}
    on.close={on.close()}
    on.keydown={if shortcuts.keys_of(event) == "mod+s" { event.prevent_default() }}
  >
    <h2>{title}</h2>
    <form on.submit={on.name(@typed)}>
      <label>
        "Name"
        <input id="floor-name" autocomplete="off" autofocus value={edit @typed}/>
      </label>
      if not problem.is_empty() { <p class="alert danger" role="alert">{problem}</p> }
      children()
      <footer>
        <button class="primary">{verb}</button>
        <button type="button" on.click={on.close()}>"Cancel"</button>
      </footer>
    </form>
  </dialog.AlertDialog>
}
