// Names that run from right to left. test/right_to_left.mjs reads the whole screen with them.
import test_tabs { BrowserTab, css }
import ./views/fixtures { choose, correct, drop, findings, open_project }

with test_tabs

// The foot of the panel, if the move, the totals and the difference run from left to right.
fn last_move(tab: BrowserTab) -> Text {
  (move, totals) = (tab.bounding_box(css(".last-move p > b")), tab.bounding_box(css(".totals")))
  difference = tab.bounding_box(css(".totals .difference"))
  expect move.x + move.width <= totals.x and totals.x + totals.width / 2.0 < difference.x
  tab.texts(css(".last-move p"))[0].replace("\u{2066}", "").replace("\u{2069}", "")
}

test "a move onto a Hebrew or Arabic name shows its counts in order" {
  name = each("\u{5d0}", "\u{623}")
  tab = open_project(
    "Passage,{name},A,B,D{"\n1,oak,ash,oak,ash".repeat(3)}",
    "Ω>{name} Ω>A Ω>B Ω>D",
  )
  drop(tab, "B", name)
  expect last_move(tab) == "B copied from {name} 6 → 3 −3"
  drop(tab, "A", name)
  expect last_move(tab) == "A copied from {name} 3 → 6 +3"
}

test "what's saved or downloaded has no marks of direction" {
  tab = open_project("Passage,א,A,أ\nשורה,אלון,ash,אלון", "Ω>א Ω>A Ω>أ א~أ")
  drop(tab, "A", "א")
  correct(tab, "ספר", field: "Title of the work")
  choose(tab, "Save the project to a file")
  lines = findings(tab)
  [project, sheet] = tab.downloads() else panic("there are two")
  expect (project.name, sheet.name) == ("ספר.stemma.json", "ספר findings.csv")
  expect tab.stored(:local, "project") == project.text()
  expect project.text().contains("א")
    and not project.text().chars.any(it => it is '\u{2000}'..='\u{206f}')
  expect lines == ["Passage,Changes,Fewest in any tree,Resists,Ω,أ from א", "שורה,1,1,no,אלון,no"]
}
