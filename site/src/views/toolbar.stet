// The bar above the sheet.
import icons { Icon }
import widgets/dialog
import widgets/menus
import widgets/shortcuts
import ../commands
import ../kinds { Kind }
import ../paper_choice
import ../save_and_print
import ../studio
import ../toolbox { Look }
import ./paper_dialog { PaperDialog }

pub view Toolbar() {
  <div class="toolbar">
    <Looks/>
    <button
      class="ghost icon end"
      aria-label="Undo"
      data-tip="Undo"
      disabled={not studio.can_undo}
      on.click={studio.undo()}
    >
      <Icon name={icons.undo_2}/>
    </button>
    <button
      class="ghost icon"
      aria-label="Redo"
      data-tip="Redo"
      disabled={not studio.can_redo}
      on.click={studio.redo()}
    >
      <Icon name={icons.redo_2}/>
    </button>
    <KeyboardHelp/>
    <button aria-haspopup="dialog" on.click={save_and_print.open_dialog()}>
      <Icon name={icons.grid_2x2}/>
      "Paper"
    </button>
    <SaveMenu/>
    if save_and_print.is_dialog_open { <PaperDialog/> }
  </div>
}

view Looks() {
  <div class="segmented" role="group" aria-label="Show">
    for look in Look.all {
      <button aria-pressed={toolbox.look == look} on.click={toolbox.set_look(look)}>
        {look.label}
      </button>
    }
  </div>
  <button
    class="ghost"
    aria-pressed={toolbox.is_squinting}
    data-tip="See it as if from across the room"
    on.click={toolbox.toggle_squint()}
  >
    <Icon name={icons.eye}/>
    "Squint"
  </button>
}

view SaveMenu() {
  <menus.Menu>
    view label() {
      <Icon name={icons.download}/>
      "Save"
    }
    for kind in Kind.all {
      caption = if paper_choice.layout is none { kind.caption } else { "Pick a page…" }
      <menus.MenuItem on.click={save_and_print.save(kind)}>
        <span class="kind">"{kind.label} " <small class="muted">{caption}</small></span>
      </menus.MenuItem>
    }
  </menus.Menu>
}

view KeyboardHelp() {
  var is_open = false

  <button class="ghost icon wide-only" aria-label="Keys" data-tip="Keys" on.click={@is_open = true}>
    <Icon name={icons.keyboard}/>
  </button>
  if @is_open {
    <dialog.Dialog aria-label="Keys" on.close={@is_open = false}>
      <div class="help">
        <h2>"Keys"</h2>
        <p>
          "To draw without a pointer, tab to the sheet. The arrow keys move the brush, and the "
          "space bar presses it down. Tab again to move the mouth or the exit."
        </p>
        <shortcuts.Sheet commands={commands.all}/>
        <button on.click={@is_open = false}>"Close"</button>
      </div>
    </dialog.Dialog>
  }
}
