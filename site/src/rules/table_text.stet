// Reads a table of readings from its text, or says what's wrong with it.
import ./collation { Collation, Passage }
import ./direction { set_apart }
import ./spacing { as_seen, tidied }
import ./splitting { split }

// These are in the order in which they're looked for, except that names are checked column by
// column. A table is refused for the first that's found, but the last of them is only a warning.
pub type Problem =
  | unreadable(line: Int)
  | empty_first_column(is_turned: Bool)
  | too_many_cells(label: Text)
  | unnamed(number: Int)
  | named_twice(name: Text)
  | too_few_manuscripts
  | no_passages
  | blank_extra_cells(label: Text)

const labels_rule = "The first column is for the passages' labels, so an empty one has to be deleted or given a heading."

pub fn Problem.message(self) -> Text {
  match self {
    :unreadable(line) => "Line {line} can't be read. Check that its quotation marks are in pairs."
    :empty_first_column(false) => labels_rule
    :empty_first_column(true) =>
      "{labels_rule} If your rows are manuscripts, it needs their names instead."
    :too_many_cells(label) => "“{set_apart(label)}” has more cells than the headings do. A wording with a comma in it needs quotation marks."
    :unnamed(number) => "Manuscript {number} has readings, but no name."
    :named_twice(name) => "Two manuscripts are both called “{set_apart(name)}”."
    :too_few_manuscripts =>
      "The table needs a heading for the passages, and then at least two manuscripts."
    :no_passages => "The table names its manuscripts, but has no passages yet."
    :blank_extra_cells(label) => "“{set_apart(label)}” has more cells than the headings do, though the last is blank. If one of its wordings has a comma in it, that needs quotation marks."
  }
}

// Usually each row is a passage. In a table that `is_turned`, each row is a manuscript. If it
// `is_loose`, capitals and punctuation make no variant.
pub fn read(text: Str, is_turned: Bool = false, is_loose: Bool = false) -> Collation {
  collate(filled_rows(text), is_turned, is_loose)
}

pub type TableCheck = blank | refused(Problem) | accepted(Collation, warning: Problem?)

// For a table that's being entered. This asks more than `read` does, which has to open every
// project that was ever saved.
pub fn check(text: Str, is_turned: Bool = false, is_loose: Bool = false) -> TableCheck {
  if text.is_blank() { return :blank }
  {
    rows = filled_rows(text)

    // The next column could be labels or a manuscript. `read` takes it for a manuscript.
    if not rows.is_empty() and rows.all(row => as_seen(row[0]).is_empty()) {
      fail Problem.empty_first_column(is_turned)
    }

    // Extra cells are refused unless they're blank. Even then, a stray separator may have pushed a
    // wording into a gap.
    overlong = rows.find_where(row => row.size > rows[0].size)
    warning = overlong.map(at => Problem.blank_extra_cells(rows[at][0]))
    TableCheck.accepted(collate(rows, is_turned, is_loose), warning)
  } catch problem {
    :refused(problem)
  }
}

fn filled_rows(text: Str) -> List<List<Text>> {
  rows = split(text) catch unreadable { fail Problem.unreadable(unreadable.line) }
  rows.map(row => row.map(cell => tidied(cell))).filter(row => not is_blank(row))
}

fn collate(take rows: List<List<Text>>, is_turned: Bool, is_loose: Bool) -> Collation {
  square_off(edit rows)
  lines = if is_turned { turned(rows) } else { rows }
  [headings, ..] = lines else fail Problem.too_few_manuscripts

  var manuscripts = List<Text>(), columns = List<Size>()
  for column in 1..headings.size {
    // Spreadsheets often save empty columns.
    if lines.all(line => line[column].is_empty()) { continue }
    name = headings[column]
    if name.is_empty() { fail Problem.unnamed(manuscripts.size + 1) }
    if manuscripts.has(name) { fail Problem.named_twice(name) }
    manuscripts.push(name)
    columns.push(column)
  }

  var passages = List<Passage>()
  for line in lines[1..] {
    if is_blank(line) { continue }
    label = if line[0].is_empty() { "#{passages.size + 1}" } else { line[0] }
    passages.push(Passage(label, columns.map(column => as_seen(line[column]))))
  }

  if manuscripts.size < 2 { fail Problem.too_few_manuscripts }
  if passages.is_empty() { fail Problem.no_passages }
  exact = Collation { manuscripts, passages }
  if is_loose { exact.loosened() } else { exact }
}

// Makes every row as long as the first. One that stops early ends in gaps.
fn square_off(edit rows: List<List<Text>>) {
  width = (rows.first() else return).size
  for edit row in rows {
    if row.size > width and not is_blank(row[width..]) { fail Problem.too_many_cells(row[0]) }
    row.truncate(width)
    row.grow_by(width - row.size, "")
  }
}

fn is_blank(cells: [Text]) -> Bool { cells.all(cell => cell.is_empty()) }

fn turned(rows: [List<Text>]) -> List<List<Text>> {
  width = (rows.first() else return []).size
  List.filled_by(width, column => rows.map(row => row[column]))
}
