// The numbers by which a tree is judged.
import ../desk

pub view Figures() {
  live passages = desk.collation.passages.size

  <div class="figures">
    <dl>
      <div class="total">
        <dt>"Changes needed"</dt>
        <dd id="changes">"{desk.evidence.changes()}"</dd>
      </div>
      <div>
        <dt>"No tree can go below"</dt>
        <dd id="floor">"{desk.evidence.floor()}"</dd>
      </div>
      <div>
        <dt>"Passages that resist"</dt>
        <dd id="resisting">"{desk.evidence.resisting().size}" <small>" of {@passages}"</small></dd>
      </div>
    </dl>
    if desk.project.table.is_loose {
      <p class="loose-note">"Ignoring capitals and punctuation"</p>
    }
  </div>
}
