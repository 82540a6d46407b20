test "commas, semicolons and tabs all separate cells" {
  separator = each(",", ";", "\t")
  table = read("Passage,A,B\n1,oak,ash\n2,elm,\n".replace(",", separator))
  expect table.manuscripts == ["A", "B"]
  expect table.passages == [Passage("1", ["oak", "ash"]), Passage("2", ["elm", ""])]
}

test "commas in the shelfmarks and the readings aren't taken for the separator" {
  separator = each("\t", ";")
  text = "Passage/Paris, BnF, lat. 1/London, BL, Add. 2\n1/oak, elm/ash, elm\n2/yes, sir/no, sir"
  table = read(text.replace("/", separator))
  expect table.manuscripts == ["Paris, BnF, lat. 1", "London, BL, Add. 2"]
  expect table.passages[1] == Passage("2", ["yes, sir", "no, sir"])
}

test "a row that stops at its label, or a cell of several lines, doesn't change the separator" {
  expect read("Passage,A,B\n1\n2,yes; sir,no; sir\n3,a; b,c; d\n4,a; b,c").passages[1]
    == Passage("2", ["yes; sir", "no; sir"])
  expect read("\tA\tB\tC\n1\t;=\t\"\r\n;\"\t\"\n;=\"").passages == [Passage("1", [";=", ";", ";="])]
}

test "a tab separates the headings, whatever else is in them" {
  table = read("Passage\tParis,BnF,lat.1\tLondon,BL,Add.2\n1\toak,elm\tash,elm")
  expect table.manuscripts == ["Paris,BnF,lat.1", "London,BL,Add.2"]
}

test "if the headings leave the separator open, the rows settle it" {
  expect read("Passage;Paris,BnF,lat.1;B\n1;oak;ash").manuscripts == ["Paris,BnF,lat.1", "B"]
  expect read("Passage, A, B\n1, oak;elm, ash").passages == [Passage("1", ["oak;elm", "ash"])]
}

test "a stray tab, or one in quotation marks, doesn't separate the headings" {
  expect read("Passage,A,B\t\n1,oak,ash").manuscripts == ["A", "B"]
  expect read("Passage,\"A\t1\",B\n1,oak,ash").manuscripts == ["A 1", "B"]
}

test "a table can have its manuscripts in the rows" {
  expect read(",1,2\nA,oak,elm\nB,ash", is_turned: true) == read(",A,B\n1,oak,ash\n2,elm,")
}

test "what a spreadsheet adds is passed over" {
  saved = "\u{feff}Passage,A,B,\r\n,,,\r\n1,\"yes, sir\",said \"no\",\r\n,oak\r\n"
  expect read(saved).passages
    == [Passage("1", ["yes, sir", `said "no"`]), Passage("#2", ["oak", ""])]
}

test "a speech that runs over two pasted passages stays two passages" {
  expect read("Passage\tA\tB\n1\t\"Come\tCome\n2\there\"\there").passages
    == [Passage("1", [`"Come`, "Come"]), Passage("2", [`here"`, "here"])]
  expect read("Passage\tA\tB\n1\t\"Come\" he said\tCome").passages
    == [Passage("1", [`"Come" he said`, "Come"])]
}

test "a speech that closes in the next cell, or in the next label, takes nothing in" {
  expect read("Passage\tA\tB\n1\t\"Come\tCome\"").passages == [Passage("1", [`"Come`, `Come"`])]
  expect read("Passage\tA\tB\nCome\tGo\t\"Come\nhere\"\there\t").passages
    == [Passage("Come", ["Go", `"Come`]), Passage(`here"`, ["here", ""])]
}

test "cells that have run together are refused, if the rows don't show where they end" {
  expect read("Passage\tA\tB\n1\t\"Come\tCome\n2\there\"") fails Problem.unreadable(2)
}

test "a file with tabs can have quoted cells, as CSV does" {
  expect read("Passage\tA\tB\n1\t\"yes, sir\"\t\"no,\tsir\"").passages
    == [Passage("1", ["yes, sir", "no, sir"])]
}

test "spelling and capitals make a variant, but spacing and the encoding of an accent don't" {
  table = read("Passage,A,B,C,D\n1,un caf\u{e9}, un\u{a0} cafe\u{301} ,un cafe,Un caf\u{e9}")
  expect table.passages[0].wordings == ["un café", "un cafe", "Un café"]
}

test "no kind of space makes a variant" {
  space = each("\u{2009}", "\u{202f}", "\u{3000}", " \u{2003} ", "\u{2028}", "\u{b}", "\t")
  expect read("Passage,A,B\n1,qui ?,qui{space}?").passages[0].wordings == ["qui ?"]
}

test "a table that can't be trusted is refused" {
  expect read("") fails Problem.too_few_manuscripts
  expect read("Passage,A\n1,oak") fails Problem.too_few_manuscripts
  expect read("Passage,A,B") fails Problem.no_passages
  expect read("Passage,A,,C\n1,oak,ash,elm") fails Problem.unnamed(2)
  expect read("Passage,A,A\n1,oak,ash") fails Problem.named_twice("A")
  expect read("Passage,A,B\n1,oak,ash\n2,yes, sir,no") fails Problem.too_many_cells("2")
  expect read("Passage,A,B\n1,oak,ash\n2,\"oak,ash") fails Problem.unreadable(3)
}

test "any text is either read or refused" (text: Text, is_turned: Bool) {
  table = read("Passage,A,B\n{text}", is_turned: is_turned) catch _ { return }
  expect table.manuscripts.size >= 2
}

test "however a sheet is shifted to the right, its labels never become a manuscript" {
  (separator, is_turned) = (each(",", ";", "\t", "|"), each(false, true))
  for blank in ["", " ", `""`, "\u{a0}", "\u{200b}", "\u{200f}"] {
    for (shift, line_end) in [(0, "\n"), (1, "\n"), (1, "\r\n"), (2, "\n")] {
      rows = ["MS/A/B", "A/oak/oak", "B/ash/elm"].map(row => "{blank}/".repeat(shift) + row)
      text = rows.join(line_end).replace("/", separator)
      match check(text, is_turned: is_turned) {
        :accepted(collation, _) => expect shift == 0 and collation.manuscripts == ["A", "B"]
        :refused(problem) => expect shift > 0 and problem == :empty_first_column(is_turned)
        :blank => panic("it has cells")
      }
    }
  }
}

test "a Markdown table is refused as such, whatever is in its cells" {
  (name, words) = (each("A", "Paris, BnF"), each("oak", "yes, sir", "yes; sir, no, sir"))
  table = "| Passage | {name} | B |\n|---|---|---|{"\n| 1 | {words} | {words} |".repeat(3)}"
  expect check(table) == :refused(:empty_first_column(false))
}
