// Reads a table of readings from a CSV file, or from cells that were copied out of a spreadsheet.
import csv
import unicode
import ./collation { Collation, Passage }
import ./direction { set_apart }

pub type Problem =
  | unreadable(line: Int)
  | too_few_manuscripts
  | no_passages
  | unnamed(number: Int)
  | named_twice(name: Text)
  | too_many_cells(label: Text)

pub fn Problem.message(self) -> Text {
  match self {
    :unreadable(line) => "Line {line} can't be read. Check that its quotation marks are in pairs."
    :too_few_manuscripts =>
      "The table needs a heading for the passages, and then at least two manuscripts."
    :no_passages => "The table names its manuscripts, but has no passages yet."
    :unnamed(number) => "Manuscript {number} has readings, but no name."
    :named_twice(name) => "Two manuscripts are both called “{set_apart(name)}”."
    :too_many_cells(label) => "“{set_apart(label)}” has more cells than the headings do. A wording with a comma in it needs quotation marks."
  }
}

// Usually each row is a passage. In a table that `is_turned`, each row is a manuscript.
pub fn read(text: Str, is_turned: Bool = false) -> Collation {
  rows = read_rows(text)
  lines = if is_turned { turned(rows) } else { rows }
  [headings, ..] = lines else fail Problem.too_few_manuscripts

  var manuscripts = List<Text>(), columns = List<Size>()
  for column in 1..headings.size {
    // Spreadsheets often save empty columns.
    if lines.all(line => line[column].is_empty()) { continue }
    name = headings[column]
    if name.is_empty() { fail Problem.unnamed(manuscripts.size + 1) }
    if manuscripts.has(name) { fail Problem.named_twice(name) }
    manuscripts.push(name)
    columns.push(column)
  }

  var passages = List<Passage>()
  for line in lines[1..] {
    if is_blank(line) { continue }
    label = if line[0].is_empty() { "#{passages.size + 1}" } else { line[0] }
    passages.push(Passage(label, columns.map(column => as_seen(line[column]))))
  }

  if manuscripts.size < 2 { fail Problem.too_few_manuscripts }
  if passages.is_empty() { fail Problem.no_passages }
  Collation { manuscripts, passages }
}

// The first cell of the first row that's longer than the headings. If its extra cells are blank,
// `read` accepts it, though a stray separator may have pushed a wording into a gap.
pub fn first_overlong_row(text: Str) -> Text? {
  rows = filled_rows(text)
  (try rows.first_where(row => row.size > rows[0].size))[0]
}

// The dialog refuses such a table, since the next column could be labels or a manuscript. `read`
// takes it for a manuscript, so that a project that was saved that way still opens.
pub fn has_empty_first_column(text: Str) -> Bool {
  rows = filled_rows(text)
  not rows.is_empty() and rows.all(row => as_seen(row[0]).is_empty())
}

fn filled_rows(text: Str) -> List<List<Text>> {
  split(text).map(row => row.map(cell => tidied(cell))).filter(row => not is_blank(row))
}

// Every row comes back as long as the first. One that stops early ends in gaps.
fn read_rows(text: Str) -> List<List<Text>> {
  var rows = filled_rows(text)
  width = (rows.first() else return []).size
  for edit row in rows {
    if row.size > width and not is_blank(row[width..]) { fail Problem.too_many_cells(row[0]) }
    row.truncate(width)
    row.grow_by(width - row.size, "")
  }

  rows
}

// A spreadsheet pastes a cell's own quotation marks just as they are, in rows of one length. So if
// such rows make no sense as CSV, their quotation marks are part of the readings.
fn split(text: Str) -> List<List<Text>> {
  separator = separator_of(text)
  rows_in(text, separator, :allow_bare) catch problem {
    if separator != '\t' { fail problem }
    rows = rows_in(text, separator, :off)
    if rows.any(row => row.size != rows[0].size) { fail problem }
    rows
  }
}

fn rows_in(text: Str, separator: csv.Separator, quotes: csv.QuoteMode) -> List<List<Text>> {
  repaired = csv.repair(text, separator, csv.Leniency { quotes })
  var reader = csv.reader(repaired, separator), rows = List<List<Text>>()
  while (reader.next() catch e { fail Problem.unreadable(e.line) }) {
    width = (rows.first() else reader.row).size
    if separator == '\t' and runs_together(reader.row, width) {
      fail Problem.unreadable(reader.line)
    }

    rows.push(reader.row)
  }

  rows
}

// A speech that opens in one pasted cell and closes in another takes in what separates them. That
// leaves its row too short or too long, unless it takes in both a tab and a line's end.
fn runs_together(row: [Text], width: Size) -> Bool {
  row.any(cell => {
    (has_tab, has_line_end) = (cell.has('\t'), cell.has('\n') or cell.has('\r'))
    if has_tab { has_line_end or row.size < width } else { has_line_end and row.size > width }
  })
}

// Readings and shelfmarks are full of punctuation, which misleads a guess from the whole text. So
// that's only made if the headings leave the separator open.
fn separator_of(text: Str) -> csv.Separator {
  marks = marks_between_headings(text)
  if marks.has('\t') { return '\t' }
  if marks is [only] { only } else { csv.guess_separator(text) }
}

const separators: List<csv.Separator> = ['\t', ',', ';', '|']

// The separators in the first line that has any text, outside quotation marks. One that a space
// follows is taken for punctuation, as in "Paris, BnF".
fn marks_between_headings(text: Str) -> List<csv.Separator> {
  bytes = (text.strip_prefix("\u{feff}") else text).bytes
  var marks = List<csv.Separator>(), is_quoted = false, may_open = true, has_text = false
  for at, byte in bytes {
    if byte == '"' and (is_quoted or may_open) {
      // A doubled quotation mark closes the cell and opens it again.
      is_quoted = not is_quoted
      has_text = true
    } else if is_quoted {
      continue
    } else if separators.first_where(it => it == byte) is some(mark) {
      is_tight = bytes.get(at + 1) is some(next) and not next.is_space()
      if is_tight and not marks.has(mark) { marks.push(mark) }
      may_open = true
    } else if byte is '\n' | '\r' {
      if has_text { break }
    } else {
      may_open = false
      has_text = true
    }
  }

  marks
}

// Spacing, and the way that an accent is encoded, can't be seen, so they don't make a variant.
fn tidied(cell: Str) -> Text {
  unicode.nfc(unicode.trim(cell)).replace("\u{a0}", " ").words().list().join(" ")
}

// A reading also loses its thin and wide spaces, and what can't be seen at all. A name keeps them,
// since a saved tree knows a book by it.
fn as_seen(reading: Str) -> Text {
  seen = unicode.nfc(unicode.split_where(reading, is_unseen).join(""))
  unicode.split_where(seen, char => char.is_space()).filter(word => word != "").join(" ")
}

// These only say where a line may break, or which way it runs. Joiners and variation selectors
// aren't among them, since they change the shapes of letters.
fn is_unseen(char: Char) -> Bool {
  is_about_breaks = char is '\u{ad}' | '\u{200b}' | '\u{2060}' | '\u{feff}'
  is_about_direction =
    char is '\u{61c}' | '\u{200e}' | '\u{200f}' | '\u{202a}'..='\u{202e}' | '\u{2066}'..='\u{2069}'
  is_about_breaks or is_about_direction
}

fn is_blank(cells: [Text]) -> Bool { cells.all(cell => cell.is_empty()) }

fn turned(rows: [List<Text>]) -> List<List<Text>> {
  width = (rows.first() else return []).size
  List.filled_by(width, column => rows.map(row => row[column]))
}
