// The project that's open, all that follows from it, and the ways to change it.
import storage
import extra/undo { History }
import ./rules/clues { find_clues }
import ./rules/direction { set_apart }
import ./rules/evidence { Shift, shift, weigh }
import ./rules/layout { arrange }
import ./rules/project { Project, decode }
import ./rules/sample { sample }
import ./rules/stemma { Book, Move, Stemma }

pub data Outcome { move: Move, shift: Shift }

live saved = storage.slot("project", sample(), from_text: decode, on.outside_change: forget_past())
var history = History<Project>.new(max_steps: 200)

// The move that made the present tree, if one did.
pub var last_move: Outcome? = none

pub live project: Project = @saved.value
pub live is_unreadable = @saved.is_unreadable
pub live stemma = @project.stemma
live table = @project.table
pub live collation = @table.read() catch _ { panic("a table is read before it's saved") }
pub live evidence = weigh(@collation, @stemma)
pub live clues = find_clues(@evidence, @stemma)
pub live layout = arrange(@evidence.tree)
pub live can_undo = @history.can_undo()
pub live can_redo = @history.can_redo()

// For a sentence on the screen. It may have marks of direction that can't be seen, so it must never
// reach a file.
pub fn screen_name_of(book: Book) -> Text { set_apart(bare_name_of(book)) }

// For an attribute, or to be cut short.
pub fn bare_name_of(book: Book) -> Text { @evidence.tree.bare_name_of(book) }

// Every change is one step that can be undone.
pub fn open(next: Project) {
  if next == @project { return }
  @history.record(@project)
  save(next)
}

fn save(next: Project) {
  @last_move = none
  @saved.set(next)
}

// Another tab has saved, and an Undo here would erase its work.
fn forget_past() {
  @history.clear()
  @last_move = none
}

pub fn undo() {
  var earlier = copy @project
  if @history.undo(edit earlier) { save(earlier) }
}

pub fn redo() {
  var later = copy @project
  if @history.redo(edit later) { save(later) }
}

pub fn rearrange(change: fn(edit Stemma)) {
  var next = copy @project
  change(edit next.stemma)
  open(next)
}

// The count that a change to the tree would give, less the count now.
pub fn cost_of(change: fn(edit Stemma)) -> Int {
  var next = copy @stemma
  change(edit next)
  weigh(@collation, next).changes() - @evidence.changes()
}

pub fn outcome_of(move: Move) -> Outcome {
  Outcome { move, shift: shift(@evidence, weigh(@collation, @stemma.after(move))) }
}

pub fn make(move: Move) {
  outcome = outcome_of(move)
  rearrange(it => it = it.after(move))
  @last_move = outcome
}

pub fn dismiss_last_move() { @last_move = none }
