// Where a table of readings comes in, either to start a project or to correct the one that's open.
import icons { Icon }
import router
import uploads
import widgets/dialog
import ../desk
import ../focus
import ../rules/collation { Collation }
import ../rules/direction { set_apart, truncated }
import ../rules/project { Project, Table }
import ../rules/stemma { Stemma }

const example = "Passage,A,B,C\nLine 1,the long frost,the great frost,the great frost\nLine 2,of Orford,of Oxford,lac."
const discard_question = "Discard what you've entered?"

// What the dialog's fields hold.
data Draft { title: Text, table: Table }

const blank_draft = Draft { title: "", table: Table { text: "" } }

fn draft_of(project: Project) -> Draft { Draft { title: project.title, table: project.table } }

pub view TableDialog(is_new: Bool, on.close) {
  var began_with = if is_new { blank_draft } else { draft_of(desk.project) }
  var draft = @began_with
  var is_file_unreadable = false
  live checked = @draft.table.check()
  live is_edited = @draft != @began_with

  // Only another tab can change the project while this is open. Its changes to the tree are kept.
  live is_stale = not is_new and draft_of(desk.project) != @began_with
  live heading = if is_new { "Start from your own table" } else { "Correct the table" }

  action load(files: List<File>) {
    restart if running

    file = files.first() else return
    text = await Files.read_text(file)
    @is_file_unreadable = text is none
    @draft.table.text = text else return
    if @draft.title.is_blank() { @draft.title = Files.name(file).cut_last('.').0 }
  }

  // Nothing is saved until the table is used, so neither Escape nor a reload may lose it unasked.
  task guard_against_leaving {
    run while @is_edited

    await router.ask_before_leaving(discard_question)
  }

  action escape() {
    skip if running

    if not @is_edited or await may_discard() { await on.close() }
  }

  fn finish() {
    :accepted(collation, _) = @checked else return
    if @is_stale { return }
    tree = if is_new { Stemma() } else { desk.stemma }
    title_given = if @draft.title.is_blank() { "Untitled" } else { @draft.title.trim() }
    desk.open(Project {
      title: title_given,
      table: @draft.table,
      stemma: tree.fitted(collation.manuscripts),
    })

    focus.open(:clues)
    on.close()
  }

  <dialog.AlertDialog class="table-dialog" aria-label={@heading} on.close={escape()}>
    <h2>{@heading}</h2>
    <uploads.DropZone on.files={load(value)}>
      <form on.submit={finish()}>
        <label>"Title of the work" <input value={edit @draft.title}/></label>
        <label for="table-text">"Readings"</label>
        <textarea
          id="table-text"
          wrap="off"
          spellcheck="false"
          placeholder={example}
          value={edit @draft.table.text}
          on.input={@is_file_unreadable = false}
        ></textarea>
        <small>
          "Paste cells from a spreadsheet, or CSV, with a row for each passage and a column for each manuscript."
        </small>
        <small class="gap-rule">
          "A damaged or missing passage is a gap. Leave its cell blank, or write only ?, a dash, an ellipsis (… or ...), “lac” or “lac.”. "
          "Square brackets anywhere in a cell make it a gap too, if they hold only dots, ellipses, dashes (-, – or —), "
          "question marks and spaces, or if they hold the whole word lac, lacuna, damaged, missing or illegible, "
          "in any capitals, alone or among other words. "
          <b>"Any other mark is read as a wording."</b>
          " So is an omission (om.), or “lacuna” or “missing” with no brackets, and spelling counts. "
          "But if punctuation is ignored, a cell that has nothing else, such as ?? or †, is a gap."
        </small>
        <div class="row">
          <uploads.FileButton accept=".csv,.tsv,.txt" multiple={false} on.files={load(value)}>
            <Icon name={icons.file_up}/>"Choose a CSV file"
          </uploads.FileButton>
          <label>
            <input type="checkbox" checked={edit @draft.table.is_turned}/>"My rows are manuscripts"
          </label>
          <label>
            <input type="checkbox" checked={edit @draft.table.is_loose}/>
            "Ignore capitals and punctuation"
          </label>
        </div>
        <div class="check" role="status">
          if @is_file_unreadable {
            <p class="alert danger">
              "That file isn't UTF-8 text. Save it as “CSV UTF-8”, or paste its cells."
            </p>
          }
          if @is_stale {
            <p class="alert danger">
              "The table or its title has been changed in another tab, and this would erase that. "
              "Copy any corrections that you need, cancel, and correct it again."
            </p>
          }
          match @checked {
            :blank => {}
            :refused(problem) => <p class="alert danger">{problem.message()}</p>
            :accepted(collation, warning) => {
              <p class="alert success">{summary(collation)}</p>
              if warning is some(problem) { <p class="alert warning">{problem.message()}</p> }
            }
          }
        </div>
        <small>
          if is_new {
            "This replaces the project that's open. Until you leave the page, Undo brings that back."
          } else {
            "Your tree is kept. A manuscript with a new name starts under the archetype."
          }
        </small>
        <footer>
          <button type="button" on.click={on.close()}>"Cancel"</button>
          <button class="primary" disabled={@is_stale or @checked is not :accepted(..)}>
            "Use this table"
          </button>
        </footer>
      </form>
    </uploads.DropZone>
  </dialog.AlertDialog>
}

fn may_discard() -> Bool {
  await dialog.confirm(
    discard_question,
    accept: "Discard",
    decline: "Keep editing",
    is_destructive: true,
  )
}

fn summary(collation: Collation) -> Text {
  passages = collation.passages.size.with_noun("passage", "passages")
  gaps = collation.passages.sum(passage => passage.cells.count(cell => cell is :gap(_)))
  names = truncated(collation.manuscripts.map(name => set_apart(name)).join(", "), 70)
  "{collation.manuscripts.size} manuscripts ({names}), {passages} and {gaps.with_noun("gap", "gaps")}."
}
