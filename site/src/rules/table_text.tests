test "commas, semicolons and tabs all separate cells" {
  separator = each(",", ";", "\t")
  table = read("Passage,A,B\n1,oak,ash\n2,elm,\n".replace(",", separator))
  expect table.manuscripts == ["A", "B"]
  expect table.passages == [Passage("1", ["oak", "ash"]), Passage("2", ["elm", ""])]
}

test "a table can have its manuscripts in the rows" {
  expect read(",1,2\nA,oak,elm\nB,ash", is_turned: true) == read(",A,B\n1,oak,ash\n2,elm,")
}

test "what a spreadsheet adds is passed over" {
  saved = "\u{feff}Passage,A,B,\r\n,,,\r\n1,\"yes, sir\",said \"no\",\r\n,oak\r\n"
  expect read(saved).passages
    == [Passage("1", ["yes, sir", `said "no"`]), Passage("#2", ["oak", ""])]
}

test "spelling and capitals make a variant, but spacing and the encoding of an accent don't" {
  table = read("Passage,A,B,C,D\n1,un caf\u{e9}, un\u{a0} cafe\u{301} ,un cafe,Un caf\u{e9}")
  expect table.passages[0].wordings == ["un café", "un cafe", "Un café"]
}

test "a table that can't be trusted is refused" {
  expect read("") fails Problem.too_few_manuscripts
  expect read("Passage,A\n1,oak") fails Problem.too_few_manuscripts
  expect read("Passage,A,B") fails Problem.no_passages
  expect read("Passage,A,,C\n1,oak,ash,elm") fails Problem.unnamed(2)
  expect read("Passage,A,A\n1,oak,ash") fails Problem.named_twice("A")
  expect read("Passage,A,B\n1,oak,ash\n2,yes, sir,no") fails Problem.too_many_cells("2")
  expect read("Passage,A,B\n1,oak,ash\n2,\"oak,ash") fails Problem.unreadable(3)
}

test "any text is either read or refused" (text: Text, is_turned: Bool) {
  table = read("Passage,A,B\n{text}", is_turned: is_turned) catch _ { return }
  expect table.manuscripts.size >= 2
}
