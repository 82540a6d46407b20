// The buttons in the masthead.
import icons { Icon }
import uploads
import widgets/menus
import ../desk
import ../project_files
import ../rules/sample { sample }
import ../rules/stemma { Stemma }
import ./guide { Guide }
import ./table_dialog { TableDialog }

type Sheet = new_table | correction | guide

pub view Toolbar() {
  var sheet: Sheet? = none

  <div class="row toolbar">
    <button
      class="ghost icon"
      aria-label="Undo"
      data-tip="Undo"
      disabled={not desk.can_undo}
      on.click={desk.undo()}
    >
      <Icon name={icons.undo_2}/>
    </button>
    <button
      class="ghost icon"
      aria-label="Redo"
      data-tip="Redo"
      disabled={not desk.can_redo}
      on.click={desk.redo()}
    >
      <Icon name={icons.redo_2}/>
    </button>
    <button
      class="ghost icon"
      aria-label="How it works"
      data-tip="How it works"
      on.click={@sheet = :guide}
    >
      <Icon name={icons.circle_question_mark}/>
    </button>
    <uploads.FileButton
      class="ghost icon"
      aria-label="Open a saved project"
      data-tip="Open a saved project"
      accept=".json"
      multiple={false}
      on.files={if value.first() is some(file) { project_files.open_file(file) }}
    >
      <Icon name={icons.folder_open}/>
    </uploads.FileButton>
    <menus.Menu class="ghost">
      view label() { "Project" <Icon name={icons.chevron_down}/> }
      <menus.MenuItem on.click={@sheet = :correction}>"Correct the table…"</menus.MenuItem>
      <menus.MenuItem on.click={take_apart()}>"Take the tree apart"</menus.MenuItem>
      <hr/>
      <menus.MenuItem on.click={project_files.download_project()}>
        "Save the project to a file"
      </menus.MenuItem>
      <menus.MenuItem on.click={project_files.download_report()}>
        "Download the findings as CSV"
      </menus.MenuItem>
      <hr/>
      <menus.MenuItem on.click={project_files.replace_project(sample())}>
        "Open the sample"
      </menus.MenuItem>
    </menus.Menu>
    <button class="primary" on.click={@sheet = :new_table}>"Use your own table"</button>
  </div>
  match @sheet {
    none => {}
    some(:guide) => <Guide on.close={@sheet = none}/>
    some(open) => <TableDialog is_new={open is :new_table} on.close={@sheet = none}/>
  }
}

fn take_apart() {
  desk.rearrange(it => it = Stemma().fitted(desk.collation.manuscripts))
}
