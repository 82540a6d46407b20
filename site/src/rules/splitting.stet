// Splits a CSV file, or cells that were copied out of a spreadsheet, into rows of cells.
import csv

// Its quotation marks make no sense from this line on.
pub data Unreadable { line: Int }

// A spreadsheet pastes a cell's own quotation marks just as they are, in rows of one length. So if
// such rows make no sense as CSV, their quotation marks are part of the readings.
pub fn split(text: Str) -> List<List<Text>> {
  separator = separator_of(text)
  rows_in(text, separator, :allow_bare) catch problem {
    if separator != '\t' { fail problem }
    rows = rows_in(text, separator, :off)
    if rows.any(row => row.size != rows[0].size) { fail problem }
    rows
  }
}

fn rows_in(text: Str, separator: csv.Separator, quotes: csv.QuoteMode) -> List<List<Text>> {
  repaired = csv.repair(text, separator, csv.Leniency { quotes })
  var reader = csv.reader(repaired, separator), rows = List<List<Text>>()
  while (reader.next() catch e { fail Unreadable { line: e.line } }) {
    width = (rows.first() else reader.row).size
    if separator == '\t' and runs_together(reader.row, width) {
      fail Unreadable { line: reader.line }
    }

    rows.push(reader.row)
  }

  rows
}

// A speech that opens in one pasted cell and closes in another takes in what separates them. That
// leaves its row too short or too long, unless it takes in both a tab and a line's end.
fn runs_together(row: [Text], width: Size) -> Bool {
  row.any(cell => {
    (has_tab, has_line_end) = (cell.has('\t'), cell.has('\n') or cell.has('\r'))
    if has_tab { has_line_end or row.size < width } else { has_line_end and row.size > width }
  })
}

// Readings and shelfmarks are full of punctuation, which misleads a guess from the whole text. So
// that's only made if the headings leave the separator open.
fn separator_of(text: Str) -> csv.Separator {
  marks = marks_between_headings(text)
  if marks.has('\t') { return '\t' }
  if marks is [only] { only } else { csv.guess_separator(text) }
}

const separators: List<csv.Separator> = ['\t', ',', ';', '|']

// The separators in the first line that has any text, outside quotation marks. One that a space
// follows is taken for punctuation, as in "Paris, BnF".
fn marks_between_headings(text: Str) -> List<csv.Separator> {
  bytes = (text.strip_prefix("\u{feff}") else text).bytes
  var marks = List<csv.Separator>(), is_quoted = false, may_open = true, has_text = false
  for at, byte in bytes {
    if byte == '"' and (is_quoted or may_open) {
      // A doubled quotation mark closes the cell and opens it again.
      is_quoted = not is_quoted
      has_text = true
    } else if is_quoted {
      continue
    } else if separators.first_where(it => it == byte) is some(mark) {
      is_tight = bytes.get(at + 1) is some(next) and not next.is_space()
      if is_tight and not marks.has(mark) { marks.push(mark) }
      may_open = true
    } else if byte is '\n' | '\r' {
      if has_text { break }
    } else {
      may_open = false
      has_text = true
    }
  }

  marks
}
