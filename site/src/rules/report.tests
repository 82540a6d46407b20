import ./evidence { weigh }
import ./table_text
import ./helpers { table, tree }

test "the report has each passage's count, and marks every tie as uncertain" {
  text = report(weigh(table("xxyy xyxy zzz? ????"), tree("Ω>α α>A α>B Ω>C Ω>D")))
  expect text.starts_with("\u{feff}")
  expect csv.rows(text, ',') == [
    ["Passage", "Changes", "Fewest in any tree", "Resists", "Ω", "α"],
    ["xxyy", "1", "1", "no", "y", "x"],
    ["xyxy", "2", "1", "yes", "[uncertain] x | y", "[uncertain] x | y"],
    ["zzz?", "0", "0", "no", "z", "z"],
    ["????", "0", "0", "no", "[unknown]", "[unknown]"],
  ]
}

test "the report gives every wording of a tie, with its own commas and quotation marks" {
  passages = table_text.read("Passage\tA\tB\tC\n1, end\tyes, sir\tsaid \"no\"\tom.")
  expect csv.rows(report(weigh(passages, tree("Ω>A Ω>B Ω>C"))), ',')[1]
    == ["1, end", "2", "2", "no", `[uncertain] yes, sir | said "no" | om.`]
}

test "the report ends with a column for each second source" {
  text = report(weigh(table("xxyyy xyyxx"), tree("Ω>A Ω>B Ω>C Ω>D Ω>E C~D C~E")))
  expect csv.rows(text, ',')[0][4..] == ["Ω", "D from C", "E from C"]
  expect csv.rows(text, ',')[1] == ["xxyyy", "1", "1", "no", "x", "yes", "yes"]
  expect csv.rows(text, ',')[2] == ["xyyxx", "2", "1", "yes", "x", "no", "no"]

  alone = report(weigh(table("xxyyy"), tree("Ω>A Ω>B Ω>C Ω>D Ω>E C~D")))
  expect csv.rows(alone, ',')[1] == ["xxyyy", "2", "1", "yes", "[uncertain] y | x", "uncertain"]
}
