import widgets/dialog
import widgets/shortcuts
import widgets/toasts
import widgets/tooltips
import ./desk
import ./drag
import ./project_files
import ./views/figures { Figures }
import ./views/panel { Panel }
import ./views/picture { Picture }
import ./views/readings_table { ReadingsTable }
import ./views/strip { Strip }
import ./views/toolbar { Toolbar }

type Shortcut = undo | redo | cancel

const commands = [
  shortcuts.Command { id: Shortcut.undo, label: "Undo", keys: "mod+z" },
  shortcuts.Command { id: Shortcut.redo, label: "Redo", keys: "mod+shift+z" },
  shortcuts.Command { id: Shortcut.cancel, label: "Put the branch back", keys: "escape" },
]

fn run(shortcut: Shortcut) {
  // Whatever the key does, a branch that's being carried is put back first.
  drag.cancel()
  match shortcut {
    :undo => desk.undo()
    :redo => desk.redo()
    :cancel => {}
  }
}

view Page() {
  var listener = shortcuts.Listener()

  <div class="desk" on.keydown={if @listener.press(event, commands) is some(id) { run(id) }}>
    <header class="masthead">
      <hgroup>
        <h1>"Which Manuscript Copied Which"</h1>
        <p>{desk.project.title}</p>
      </hgroup>
      <Toolbar/>
    </header>
    <main on.drop={if event.files.first() is some(file) { project_files.open_file(file) }}>
      if desk.is_unreadable {
        <p class="alert warning unreadable">
          "The work saved in this browser couldn't be read, so this is the sample."
        </p>
      }
      <div id="bench" class="bench">
        <section class="stage" aria-label="The tree">
          <div class="stage-top">
            <Figures/>
            <p class="hint">
              <b>"Drag a manuscript onto its supposed source."</b>
              " Dashed copies are lost. The number on a branch is how many changes that scribe made."
            </p>
          </div>
          <div id="frame" class="frame"><Picture/></div>
          <Strip/>
        </section>
        <Panel/>
      </div>
      <ReadingsTable/>
    </main>
    <dialog.ConfirmDialog/>
    <toasts.ToastList/>
    <tooltips.Tooltips/>
  </div>
}
