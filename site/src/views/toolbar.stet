// The buttons in the masthead.
import icons { Icon }
import widgets/menus
import ../desk
import ./table_dialog { TableDialog }

type Sheet = new_table | correction

pub view Toolbar() {
  var sheet: Sheet? = none

  <div class="row toolbar">
    <button
      class="ghost icon"
      aria-label="Undo"
      data-tip="Undo"
      disabled={not desk.can_undo}
      on.click={desk.undo()}
    >
      <Icon name={icons.undo_2}/>
    </button>
    <button
      class="ghost icon"
      aria-label="Redo"
      data-tip="Redo"
      disabled={not desk.can_redo}
      on.click={desk.redo()}
    >
      <Icon name={icons.redo_2}/>
    </button>
    <menus.Menu class="ghost">
      view label() { "Project" <Icon name={icons.chevron_down}/> }
      <menus.MenuItem on.click={@sheet = :correction}>"Correct the table…"</menus.MenuItem>
    </menus.Menu>
    <button class="primary" on.click={@sheet = :new_table}>"Use your own table"</button>
  </div>
  if @sheet is some(open) { <TableDialog is_new={open is :new_table} on.close={@sheet = none}/> }
}
