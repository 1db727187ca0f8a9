// The bar across the top, with the commands that apply to the whole cellar.
import browser
import icons { Icon }
import uploads { FileButton }
import widgets/menus { Popover }
import widgets/toasts
import ../store
import ./paste_dialog

action restore(file: File) {
  queue if running

  text = await Files.read_text(file) else ""
  menus.close_popover()
  if store.restore(text) {
    toasts.show("The backup is open. Undo brings back what was here.", kind: :success)
  } else {
    toasts.show("That file isn't a backup from Ardoise, so nothing was changed.", kind: :error)
  }
}

fn clear_cellar() {
  store.clear_cellar()
  menus.close_popover()
  toasts.show("The cellar is empty. Undo brings its wines back.")
}

pub view Masthead() {
  <header class="masthead screen-only">
    <Icon name={icons.grape}/>
    <h1>"Ardoise"</h1>
    <p>"From growers' costs to shelf prices"</p>
    <div class="tools">
      <button
        class="ghost icon"
        aria-label="Undo"
        data-tip="Undo"
        disabled={not store.can_undo}
        on.click={store.undo_change()}
      >
        <Icon name={icons.undo_2}/>
      </button>
      <button
        class="ghost icon"
        aria-label="Redo"
        data-tip="Redo"
        disabled={not store.can_redo}
        on.click={store.redo_change()}
      >
        <Icon name={icons.redo_2}/>
      </button>
      <Popover class="ghost icon" aria-label="Backups" data-tip="Backups" popup_label="Your cellar">
        view label() { <Icon name={icons.archive}/> }
        <Backups/>
      </Popover>
      <button class="paste" aria-label="Paste costs" on.click={paste_dialog.open()}>
        <Icon name={icons.clipboard_paste}/><span>"Paste costs"</span>
      </button>
    </div>
  </header>
}

view Backups() {
  <div class="backups">
    <p>
      "Your cellar is kept in this browser, and nowhere else. Download a backup to have it next spring."
    </p>
    <button on.click={Files.download(File([store.backup()], "ardoise-backup.json"))}>
      "Download a backup"
    </button>
    <FileButton accept=".json" multiple={false} on.files={for file in value { restore(file) }}>
      "Open a backup"
    </FileButton>
    <button class="clear" disabled={store.lines.is_empty()} on.click={clear_cellar()}>
      "Remove all wines"
    </button>
  </div>
}
