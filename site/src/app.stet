import widgets/shortcuts
import widgets/tooltips
import ./desk
import ./views/figures { Figures }
import ./views/panel { Panel }
import ./views/picture { Picture }
import ./views/strip { Strip }
import ./views/toolbar { Toolbar }

type Shortcut = undo | redo

const commands = [
  shortcuts.Command { id: Shortcut.undo, label: "Undo", keys: "mod+z" },
  shortcuts.Command { id: Shortcut.redo, label: "Redo", keys: "mod+shift+z" },
]

fn run(shortcut: Shortcut) {
  match shortcut {
    :undo => desk.undo()
    :redo => desk.redo()
  }
}

view Page() {
  var listener = shortcuts.Listener()

  <div class="desk" on.keydown={if @listener.press(event, commands) is some(id) { run(id) }}>
    <header class="masthead">
      <hgroup>
        <h1>"Which Manuscript Copied Which"</h1>
        <p>{desk.project.title}</p>
      </hgroup>
      <Toolbar/>
    </header>
    <main>
      <div class="bench">
        <section class="stage" aria-label="The tree">
          <div class="stage-top"><Figures/></div>
          <div class="frame"><Picture/></div>
          <Strip/>
        </section>
        <Panel/>
      </div>
    </main>
    <tooltips.Tooltips/>
  </div>
}
