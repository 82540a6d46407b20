// The findings as a spreadsheet: each passage's changes, what each lost book could have read, and
// what was borrowed from each second source.
import csv
import ./collation { Passage }
import ./evidence { Evidence }

pub fn report(evidence: Evidence) -> Text {
  tree = evidence.tree
  lost = tree.in_order().filter(book => book is not :surviving(_))
  headings: List<Text> = ["Passage", "Changes", "Fewest in any tree", "Resists"]
  var writer = csv.Writer.for_people(',')
  borrowers = tree.borrowers()
  links = borrowers.map(book => tree.bare_link_name(book))
  writer.write_row(headings + lost.map(book => tree.bare_name_of(book)) + links)
  for at, passage in evidence.collation.passages {
    writer.write_cell(passage.label)
    writer.write_cell("{evidence.explanations[at].changes}")
    writer.write_cell("{passage.floor()}")
    writer.write_cell(if evidence.extra_in(at) > 0 { "yes" } else { "no" })
    for book in lost {
      writer.write_cell(inference(passage, evidence.knowledge(at, tree.number_of(book)).wordings()))
    }

    for book in borrowers { writer.write_cell(evidence.borrowed(at, book).name) }
    writer.end_row()
  }

  // Without this mark, Excel garbles the Greek letters.
  "\u{feff}{writer.take_text()}"
}

fn inference(passage: Passage, wordings: [Size]) -> Text {
  match wordings {
    [] => "[unknown]"
    [only] => passage.wordings[only]
    else => "[uncertain] {wordings.map(it => passage.wordings[it]).join(" | ")}"
  }
}
