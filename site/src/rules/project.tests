import ./helpers { tree }
import ./sample { sample }

test "a project reads back as it was written" { expect decode(json.encode(sample())) == sample() }

test "a project whose tree doesn't match its table is refused" {
  table = Table { text: "Passage,A,B\n1,oak,ash" }
  expect decode(json.encode(Project { title: "", table, stemma: tree("Ω>A A>B") })) is not none
  stemma = tree(each("Ω>A", "Ω>A A>B A>C"))
  expect decode(json.encode(Project { title: "", table, stemma })) is none
}

test "a project whose table can't be read is refused" {
  expect decode(json.encode(Project { ..sample(), table: Table { text: "" } })) is none
}

test "a saved tree still matches a table that has a narrow space in a manuscript's name" {
  table = Table { text: "Passage,A,B\u{202f}12\n1,oak,ash" }
  project = Project { title: "", table, stemma: tree("Ω>A A>B\u{202f}12") }
  expect decode(json.encode(project)) == project
}

test "a project from before capitals could be ignored still counts them" {
  older = `{"title":"","table":{"text":"Passage,A,B\n1,oak,Oak","is_turned":false},"stemma":`
  project = decode("{older}{json.encode(tree("Ω>A A>B"))}}") else panic("it opens")
  expect not project.table.is_loose and project.table.read().passages[0].wordings.size == 2
}

test "capitals and punctuation are never ignored in names or labels" {
  text = each("Passage,A,a.\n1.A,oak,Oak.", "MS,1.A\nA,oak\na.,Oak.")
  collation = Table { text, is_turned: text.starts_with("MS"), is_loose: true }.read()
  expect collation.manuscripts == ["A", "a."] and collation.passages[0].label == "1.A"
  expect collation.passages[0].wordings == ["oak"]
}
