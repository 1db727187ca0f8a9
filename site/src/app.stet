// Ardoise turns growers' case prices into shelf prices.
import icons { Icon }
import widgets/dialog
import widgets/shortcuts { Command }
import widgets/toasts
import widgets/tooltips
import ./store
import ./views/masthead { Masthead }
import ./views/overview { Overview }
import ./views/paste_dialog { PasteDialog }
import ./views/sections { Sections }
import ./views/steps_panel { StepsPanel }
import ./views/wine_sheet { WineSheet }

type Shortcut = undo | redo

const commands: List<Command<Shortcut>> = [
  Command { id: :undo, label: "Undo", keys: "mod+z" },
  Command { id: :redo, label: "Redo", keys: "mod+shift+z" },
]

view Page() {
  var listener = shortcuts.Listener()

  fn hear(key: KeyEvent) {
    shortcut = @listener.press(key, commands) else return
    match shortcut {
      :undo => store.undo_change()
      :redo => store.redo_change()
    }
  }

  <div class="app" on.keydown={hear(event)}>
    <Masthead/>
    <Sidebar/>
    <main
      on.pointerdown={overview.hold_still()}
      on.pointerup={overview.release()}
      on.pointerleave={overview.release()}
    >
      <Notices/>
      if store.lines.is_empty() {
        <EmptyCellar/>
      } else {
        <Overview/>
        <Sections/>
      }
    </main>
    <PasteDialog/>
    <WineSheet/>
    <dialog.ConfirmDialog/>
    <toasts.ToastList/>
    <tooltips.Tooltips/>
  </div>
}

// A narrow window has no room for the steps beside the prices, so there they fold away.
view Sidebar() {
  var is_unfolded = false

  <aside class="screen-only" aria-label="Steps and limits">
    <button
      class="plain unfold"
      aria-expanded={@is_unfolded}
      on.click={@is_unfolded = not @is_unfolded}
    >
      "Steps and limits"
      <Icon name={if @is_unfolded { icons.chevron_up } else { icons.chevron_down }}/>
    </button>
    <div class="panel" class.unfolded={@is_unfolded}><StepsPanel/></div>
  </aside>
}

view Notices() {
  if store.is_unreadable {
    <p class="alert danger screen-only" role="alert">
      "What this browser had saved couldn't be read, so here is the example. Open a backup if you have one."
    </p>
  } else if store.is_example {
    <p class="example screen-only">
      "This cellar is an example. Change a step, open a wine, or "
      <button class="link" on.click={paste_dialog.open()}>"paste your own list"</button>
      "."
    </p>
  }
}

view EmptyCellar() {
  <div class="empty">
    <Icon name={icons.wine}/>
    <h2>"The cellar is empty"</h2>
    <p>
      "Paste a grower's list, in bottles, magnums or cases. Add your current prices, and only those that move will get a label."
    </p>
    <div class="row">
      <button class="primary" on.click={paste_dialog.open()}>"Paste a list"</button>
      <button on.click={store.load_example()}>"Start again from the example"</button>
    </div>
  </div>
}
