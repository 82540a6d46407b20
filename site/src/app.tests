import random
import test_tabs { css, open_tab }
import ./rules/helpers { two_families }
import ./views/fixtures {
  card, carry, drop, figures, findings, open_project, paste_table, small_table,
}

with test_tabs

test "the page opens on the sample, with its figures" {
  tab = open_tab("/")
  expect tab.texts(css(".figures dd")) == ["37", "23", "14 of 22"]
}

test "a new user goes from pasting a table to downloading the findings" {
  tab = open_tab("/")
  said = paste_table(tab, """
    Passage,A,B,C,D
    1,oak,oak,ash,ash
    2,wren,wren,rook,rook
    3,pike,eel,pike,lac.
    """)
  expect said == ["4 manuscripts (A, B, C, D), 3 passages and 1 gap."]
  expect tab.texts(css(".masthead p")) == ["Untitled"] and figures(tab) == ["5", "3", "2 of 3"]
  expect tab.texts(css(".clue h2")) == ["B may belong with A"]

  drop(tab, "B", "A")
  expect tab.texts(css(".last-move p")) == ["B copied from A 5 → 3 −2"]
  expect tab.texts(css(".last-move .chips")) == ["1 2", "nothing"]
  expect tab.texts(css(".panel h2")) == ["Every passage fits"]
  expect findings(tab) == [
    "Passage,Changes,Fewest in any tree,Resists,Ω",
    "1,1,1,no,ash",
    "2,1,1,no,rook",
    "3,1,1,no,pike",
  ]

  expect tab.downloads().map(file => file.name) == ["Untitled findings.csv"]
}

test "the guide opens and closes" {
  tab = open_tab("/")
  tab.click("How it works")
  expect tab.is_visible("Gaps and ties")
  tab.press("escape")
  expect not tab.is_visible("Gaps and ties")
}

// Manuscript n is a copy of manuscript n / 2 that changes one passage in twenty, and lacks a few.
fn large_table(manuscripts: Int, passages: Int) -> Text {
  var rng = random.new(7)
  var lines: List<Text> = ["Passage," + List.filled_by(manuscripts, at => "M{at}").join(",")]
  for passage in 0..passages {
    var wordings: List<Int> = [0]
    for at in 1..manuscripts {
      wordings.push(if rng.below(20) == 0 { rng.below(4) } else { wordings[at / 2] })
    }

    cells = wordings.map(wording => if rng.below(30) == 0 { "" } else { "wording {wording}" })
    lines.push("{passage + 1},{cells.join(",")}")
  }

  lines.join("\n")
}

test "a large tradition can be opened and rearranged" {
  set_time_limit(3m)
  links = List.filled_by(40, at => if at < 8 { "Ω>M{at}" } else { "M{at / 2}>M{at}" })
  tab = open_project(large_table(40, 500), links.join(" "))
  before = figures(tab)[0].to_int() else panic("it's a number")
  carry(tab, "M7", "M2")
  expect tab.count(css(".preview")) == 1
  tab.hover(card("M3"))
  expect tab.count(css(".preview")) == 1
  tab.pointer_up()
  after = figures(tab)[0].to_int() else panic("it's a number")
  expect after < before and tab.has_text(css(".last-move"), "M7 copied from M3 {before} → {after}")
}

test "a tradition with all four second sources can be rearranged" {
  set_time_limit(3m)
  links = List.filled_by(20, at => if at < 4 { "Ω>M{at}" } else { "M{at / 2}>M{at}" })
  tab = open_project(large_table(20, 200), "{links.join(" ")} M10~M4 M1~M9 M0~M3 M16~M12")
  before = figures(tab)[0]
  carry(tab, "M7", "M2")
  cost = tab.texts(css(".mark.aimed"))
  expect cost.size == 1 and tab.texts(css(".preview .difference")) == cost
  tab.pointer_up()
  expect tab.texts(css(".last-move p"))
    == ["M7 copied from M2 {before} → {figures(tab)[0]} {cost[0]}"]
  expect tab.count(css(".second-link")) == 4
}

test "the page fits a phone" {
  tab = open_tab("/")
  tab.resize(360, 760)
  expect not tab.overflows_horizontally(css("html"))
  tab.click(card("Ω"))
  expect not tab.overflows_horizontally(css("html"))
}

test "nothing that's clicked or typed at random breaks the page" {
  set_time_limit(3m)
  open_project().run_random_steps(120)
}

test "nor does it break a page that has second sources" {
  set_time_limit(3m)
  open_project(small_table, "{two_families} D~B β~A Ω~C").run_random_steps(120)
}
