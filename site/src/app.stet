import widgets/tooltips
import ./desk
import ./views/figures { Figures }
import ./views/panel { Panel }
import ./views/picture { Picture }
import ./views/strip { Strip }

view Page() {
  <div class="desk">
    <header class="masthead">
      <hgroup>
        <h1>"Which Manuscript Copied Which"</h1>
        <p>{desk.project.title}</p>
      </hgroup>
    </header>
    <main>
      <div class="bench">
        <section class="stage" aria-label="The tree">
          <div class="stage-top"><Figures/></div>
          <div class="frame"><Picture/></div>
          <Strip/>
        </section>
        <Panel/>
      </div>
    </main>
    <tooltips.Tooltips/>
  </div>
}
