// The whole table of readings, with what the tree makes of each passage.
import fields
import extra/data_table { Column, DataTable }
import ../desk
import ../focus
import ../rules/evidence { Evidence }
import ./wording { Wording }

type Fit = fits | resists

// `words` has every form of the passage's wordings, for the search to find.
data Row { number: Size, passage: Text, changes: Int, fit: Fit, words: Text }
Row is fields.Fields

pub view ReadingsTable() {
  live rows = rows_of(desk.evidence)
  live columns = columns_for(desk.collation.manuscripts)
  live table = data_table.table(@rows, row => "{row.number}", @columns)

  <section class="readings-table">
    <h2>"The readings"</h2>
    <DataTable table={@table} label="Readings" cards={false} class="pin-first">
      view cell(row, field) {
        match field {
          "passage" => <button class="link" on.click={show_in_tree(row.number)}>
            {row.passage}
          </button>
          "changes" => "{row.changes}"
          "fit" => <span class="badge" class.danger={row.fit is :resists}>{row.fit.name}</span>
          else => if field.to_int() is some(column) {
            <ReadingCell at={row.number} column={column}/>
          }
        }
      }
    </DataTable>
  </section>
}

// The commonest wording is drawn faintly, so that the variants stand out.
view ReadingCell(at: Size, column: Int) {
  passage = desk.collation.passages.get(at) else return
  cell = passage.cells.get(column) else return

  match cell {
    :wording(wording, form) => <div class="reading" class.usual={wording == 0}>
      <Wording wording={wording} form={form}/>
    </div>
    :gap(left) => <div class="reading gap">
      <span class="badge">"gap"</span> " " <span dir="auto">{left}</span>
    </div>
  }
}

fn rows_of(evidence: Evidence) -> List<Row> {
  passages = evidence.collation.passages
  List.filled_by(passages.size, number => Row {
    number,
    passage: passages[number].label,
    changes: evidence.explanations[number].changes,
    fit: if evidence.extra_in(number) > 0 { :resists } else { :fits },
    words: passages[number].all_forms().join(" "),
  })
}

// A manuscript's column has its number as its field, since its name could be anything.
fn columns_for(manuscripts: [Text]) -> List<Column> {
  var columns: List<Column> = [
    data_table.column("passage", "Passage", also_shows: ["words"]),
    data_table.column("changes", "Changes", searchable: false),
    data_table.column("fit", "Fit", filter: true, searchable: false),
  ]
  for column, name in manuscripts {
    columns.push(data_table.column("{column}", name, cell_class: "wrap", has_data: false))
  }

  columns
}

fn show_in_tree(passage: Size) {
  focus.show_passage(passage)
  Window.scroll_into_view("bench")
}
