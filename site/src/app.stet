// Ardoise turns growers' case prices into shelf prices.
import icons { Icon }
import widgets/dialog
import widgets/shortcuts { Command }
import widgets/toasts
import widgets/tooltips
import ./store
import ./views/overview { Overview }
import ./views/paste_dialog { PasteDialog }
import ./views/sections { Sections }
import ./views/steps_panel { StepsPanel }
import ./views/wine_sheet { WineSheet }

type Shortcut = undo | redo

const commands: List<Command<Shortcut>> = [
  Command { id: :undo, label: "Undo", keys: "mod+z" },
  Command { id: :redo, label: "Redo", keys: "mod+shift+z" },
]

view Page() {
  var listener = shortcuts.Listener()

  fn hear(key: KeyEvent) {
    shortcut = @listener.press(key, commands) else return
    match shortcut {
      :undo => store.undo_change()
      :redo => store.redo_change()
    }
  }

  <div class="app" on.keydown={hear(event)}>
    <header class="masthead">
      <Icon name={icons.grape}/>
      <h1>"Ardoise"</h1>
      <p>"From growers' costs to shelf prices"</p>
      <div class="tools">
        <button
          class="ghost icon"
          aria-label="Undo"
          data-tip="Undo"
          disabled={not store.can_undo}
          on.click={store.undo_change()}
        >
          <Icon name={icons.undo_2}/>
        </button>
        <button
          class="ghost icon"
          aria-label="Redo"
          data-tip="Redo"
          disabled={not store.can_redo}
          on.click={store.redo_change()}
        >
          <Icon name={icons.redo_2}/>
        </button>
        <button class="paste" on.click={paste_dialog.open()}>
          <Icon name={icons.clipboard_paste}/>"Paste costs"
        </button>
      </div>
    </header>
    <aside aria-label="Steps and limits"><StepsPanel/></aside>
    <main>
      <Overview/>
      <Sections/>
    </main>
    <PasteDialog/>
    <WineSheet/>
    <dialog.ConfirmDialog/>
    <toasts.ToastList/>
    <tooltips.Tooltips/>
  </div>
}
