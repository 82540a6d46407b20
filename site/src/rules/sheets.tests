// Tables are drawn as cells here, and then written out in the ways that spreadsheets write them.
// So what each cell should be is known without splitting or tidying any text.
import ./collation { Collation }
import ./table_text

table Glyph  | written: Str | shown: Str {
  letter     | "a"          | "a"
  capital    | "A"          | "A"
  digit      | "1"          | "1"
  comma      | ","          | ","
  semicolon  | ";"          | ";"
  bar        | "|"          | "|"
  quote      | `"`          | `"`
  curly      | "”"          | "”"
  apostrophe | "'"          | "'"
  backslash  | `\`          | `\`
  equals     | "="          | "="
  hole       | "[…]"        | "[…]"
  accented   | "\u{e9}"     | "\u{e9}"
  combining  | "e\u{301}"   | "\u{e9}"
  gothic     | "𐌰"          | "𐌰"
}

table Space | written: Str {
  plain     | " "
  double    | "  "
  no_break  | "\u{a0}"
  thin      | "\u{2009}"
  narrow    | "\u{202f}"
  wide      | "\u{3000}"
  line_feed | "\n"
  line_end  | "\r\n"
}

type Glyphs = List<Glyph> where 1 <= it.size <= 3
data Word { glyphs: Glyphs, then: Space }
type Words = List<Word> where it.size <= 3
data Drawn { indent: Space?, words: Words, ends_in_space: Bool }

// `written` is what's in the spreadsheet, and `shown` is what the page should make of it.
data Entry { written: Text, shown: Text }

fn Drawn.entry(self) -> Entry {
  var written: Text = @indent?.written else ""
  for at, word in @words {
    for glyph in word.glyphs { written.add(glyph.written) }
    if at < @words.size - 1 or @ends_in_space { written.add(word.then.written) }
  }

  Entry { written, shown: @words.map(word => word.glyphs.map(it => it.shown).join("")).join(" ") }
}

// A number keeps a label from being blank. Only a reading has its rarer spaces evened out, so a
// label, which is a name once the table is turned, is drawn without them.
fn Drawn.label(self, number: Int) -> Entry {
  var entry = @entry()
  for rare in [Space.thin, :narrow, :wide] {
    entry.written = entry.written.replace(rare.written, " ")
  }

  Entry { written: "{number} {entry.written}", shown: "{number} {entry.shown}".trim() }
}

// A heading's punctuation has a space after it. Without one, "A,B;C" could be split either way.
table Shelfmark | written: Str {
  siglum        | "A"
  commas        | "Paris, BnF, lat."
  semicolons    | "Rome; Vat.; lat."
  bars          | "Ely | Ghent | Ely"
  nickname      | `the "Red, Old" Book`
  two_lines     | "Codex,\nSecond"
}

fn Shelfmark.name_of(self, number: Int) -> Entry {
  Entry { written: "{@written} {number}", shown: "{@written.replace("\n", " ")} {number}" }
}

data Row { label: Drawn, cells: [Drawn; 3] }
type Rows = List<Row> where 1 <= it.size <= 4
data Sheet { corner: Shelfmark?, names: [Shelfmark; 3], rows: Rows }

// The headings, and then a line for each passage.
fn Sheet.grid(self) -> List<List<Entry>> {
  var grid: List<List<Entry>> = [[@corner?.name_of(0) else Entry { written: "", shown: "" }]]
  for at, name in @names { grid[0].push(name.name_of(at + 1)) }
  for at, row in @rows {
    grid.push([row.label.label(at + 1)] + row.cells.map(it => it.entry()))
  }

  grid
}

table Separator | written: Str {
  comma         | ","
  semicolon     | ";"
  tab           | "\t"
  bar           | "|"
}

table LineEnd | written: Str {
  unix        | "\n"
  windows     | "\r\n"
  old_mac     | "\r"
}

data Style {
  separator: Separator,
  line_end: LineEnd,
  quotes_everything: Bool,
  has_byte_order_mark: Bool,
  ends_last_line: Bool,
  has_spare_column: Bool,
  has_spare_row: Bool,
  stops_rows_early: Bool,
}

fn quoted(cell: Str) -> Text { "\"{cell.replace(`"`, `""`)}\"" }

fn Style.cell(self, cell: Str) -> Text {
  is_special = cell.contains(@separator.written) or cell.has('"') or cell.has('\n')
  if @quotes_everything or is_special { quoted(cell) } else { cell }
}

fn Style.text(self, grid: [List<Entry>]) -> Text {
  var lines = List<Text>()
  for row in grid {
    var cells = row.map(entry => @cell(entry.written))
    if @has_spare_column { cells.push("") }
    while @stops_rows_early and cells.last() == "" { _ = cells.pop() }
    if @has_spare_row { lines.push(@separator.written.repeat(cells.size - 1)) }
    lines.push(cells.join(@separator.written))
  }

  if @ends_last_line { lines.push("") }
  "{if @has_byte_order_mark { "\u{feff}" } else { "" }}{lines.join(@line_end.written)}"
}

// What the page would show for each heading, label and cell, in the shape of a grid.
fn shown(collation: Collation) -> List<List<Text>> {
  var grid: List<List<Text>> = [collation.manuscripts]
  for passage in collation.passages {
    grid.push(
      [passage.label] + passage.cells.map(cell => match cell {
        :wording(number, _) => passage.wordings[number]
        :gap(left) => left
      })
    )
  }

  grid
}

// Only the corner isn't kept.
fn expected(grid: [List<Entry>]) -> List<List<Text>> {
  var texts = grid.map(row => row.map(entry => entry.shown))
  _ = texts[0].remove(0)
  texts
}

test "every cell comes back as it was written, however the file is saved" (
  sheet: Sheet,
  style: Style,
) {
  grid = sheet.grid()
  expect shown(table_text.read(style.text(grid))) == expected(grid)
  expect table_text.check(style.text(grid)) is :accepted(_, none)
}

test "a table with its manuscripts in the rows comes back turned" (sheet: Sheet, style: Style) {
  grid = sheet.grid()
  text = style.text(grid)
  if sheet.rows.size < 2 {
    expect table_text.read(text, is_turned: true) fails table_text.Problem.too_few_manuscripts
    return
  }

  turned = List.filled_by(grid[0].size, column => grid.map(row => row[column]))
  expect shown(table_text.read(text, is_turned: true)) == expected(turned)
}

// On the clipboard, a spreadsheet only puts quotation marks around a cell of several lines.
fn pasted(grid: [List<Entry>], line_end: LineEnd) -> Text {
  rows = grid.map(row => row.map(it => if it.written.has('\n') {
    quoted(it.written)
  } else {
    it.written
  }))

  rows.map(row => row.join("\t")).join(line_end.written)
}

fn starts_speech(entry: Entry) -> Bool {
  not entry.written.has('\n') and entry.written.trim().starts_with(`"`)
}

// A cell that's all in quotation marks can't be told from one that a spreadsheet has quoted, so
// each of those gets a full stop.
fn with_stop(entry: Entry) -> Entry {
  if not (starts_speech(entry) and entry.written.ends_with(`"`)) { return entry }
  Entry { written: "{entry.written}.", shown: "{entry.shown}." }
}

test "pasted cells keep their own quotation marks, and never run together" (
  sheet: Sheet,
  line_end: LineEnd,
  allows_line_breaks: Bool,
) {
  var grid = sheet.grid()
  for edit row in grid {
    for edit entry in row {
      if not allows_line_breaks {
        entry.written = entry.written.replace("\r", " ").replace("\n", " ")
      }

      entry = with_stop(entry)
    }
  }

  collation = table_text.read(pasted(grid, line_end)) catch problem {
    // It may only be refused if some quotation marks are the spreadsheet's and others the scribe's.
    entries = grid.flat_map(row => row)
    expect problem is :unreadable(_)
    expect entries.any(it => starts_speech(it)) and entries.any(it => it.written.has('\n'))
    return
  }

  expect shown(collation) == expected(grid)
}
