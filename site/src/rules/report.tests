import ./evidence { weigh }
import ./helpers { table, tree }

test "the report has each passage's count, and marks every tie as uncertain" {
  text = report(weigh(table("xxyy xyxy zzz? ????"), tree("Ω>α α>A α>B Ω>C Ω>D")))
  expect text.starts_with("\u{feff}")
  expect csv.rows(text, ',') == [
    ["Passage", "Changes", "Fewest in any tree", "Resists", "Ω", "α"],
    ["xxyy", "1", "1", "no", "y", "x"],
    ["xyxy", "2", "1", "yes", "[uncertain] x | y", "[uncertain] x | y"],
    ["zzz?", "0", "0", "no", "z", "z"],
    ["????", "0", "0", "no", "[unknown]", "[unknown]"],
  ]
}
