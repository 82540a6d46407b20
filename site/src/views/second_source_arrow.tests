import test_tabs { BrowserTab, css, role }
import ./fixtures { carry, figures, findings, labels, notes, open_project }

with test_tabs

const four_passages = """
  Passage,A,B,C,D
  1,oak,ash,ash,oak
  2,oak,ash,elm,oak
  3,oak,ash,[...],oak
  4,oak,[...],ash,oak
  """

const c_from_b = "Ω>A Ω>B Ω>D A>C B~C"

fn marks(tab: BrowserTab) -> List<Int> {
  ["borrowed", "uncertain", "unused"].map(name => tab.count(css(".second-link.{name}")))
}

test "the figures, tiles, ranges and ties allow for a second source" {
  tab = open_project(four_passages, c_from_b)
  expect figures(tab)[0] == "5" and tab.texts(css(".tile")) == ["1", "2", "1", "1"]
  expect labels(tab, "A B C D") == ["", "3–4", "1–2", ""]
  tab.click("3: 1 change")
  expect tab.texts(css(".inferences > div")).last() == "C (gap) Uncertain: equally good a oak b ash"
  tab.click("4: 1 change")
  expect tab.texts(css(".inferences > div")).last() == "B (gap) Uncertain: equally good a oak b ash"
}

test "the line shows in every tab, and during a drag" {
  tab = open_project(four_passages, c_from_b)
  line = css(".second-link[data-book='C'] path")

  // B is the middle card of the second row, and C is the first of the third.
  expect tab.attribute(line, "d") == "M 360 236 C 360 296 272 256 272 316"
  for name in ["Passage", "Manuscript", "Clues"] {
    tab.click(role(:tab, name))
    expect tab.is_visible(line)
  }

  carry(tab, "D", "A")
  expect tab.count(css(".preview")) == 1 and tab.is_visible(line)
}

test "a traced line says whether the passage was borrowed" {
  tab = open_project(four_passages, c_from_b)
  expect marks(tab) == [0, 0, 0]
  tab.click("1: 1 change")
  expect marks(tab) == [1, 0, 0] and tab.texts(css(".borrowed-note")) == ["borrowed"]

  // The wording didn't come down the branch from A.
  expect labels(tab, "C") == [""] and tab.count(css(".branch.inked[data-book='C']")) == 0
  expect tab.count(css(".branch.inked[data-book='A']")) == 1
  for passage in 1..4 {
    tab.click(css("#tile-{passage}"))
    expect marks(tab) == [0, 0, 1] and tab.count(css(".borrowed-note")) == 0
  }
}

test "a borrower's branch names the wording that's dropped only if its two sources agree" {
  tab = open_project("Passage,A,B,C,D\n1,oak,ash,elm,oak\n2,oak,oak,elm,oak", c_from_b)
  expect figures(tab)[0] == "3"
  tab.click("1: 2 changes")
  expect labels(tab, "A B C D") == ["", "a→b", "change", ""]
  tab.click("2: 1 change")
  expect labels(tab, "A B C D") == ["", "", "a→b", ""]
}

test "a borrowing that only some best reconstructions have is marked as uncertain" {
  tab = open_project("Passage,A,B,C,D,E\n1,oak,oak,ash,ash,ash", "Ω>A Ω>B Ω>C Ω>D Ω>E C~D")
  tab.click("1: 2 changes, resists")
  expect marks(tab) == [0, 1, 0] and tab.texts(css(".borrowed-note")) == ["borrowed?"]
  expect notes(tab, "Ω") == ["uncertain", "a or b"]
}

// A has to be counted after D, its second source, and so do its copies.
test "the books are drawn and listed in the tree's order, though they're counted in another" {
  tab = open_project(four_passages, "Ω>A A>α α>B Ω>β β>C Ω>D D~A")
  expect tab.texts(css(".card-place .name")) == ["Ω", "A", "α", "B", "β", "C", "D"]
  expect tab.texts(css(".idle")) == ["The count is the same without α and β."]
  tab.click(css("#tile-3"))
  expect tab.texts(css(".inferences dt")) == ["Ω", "α", "B (gap)", "β"]
  expect findings(tab)[0].ends_with("Resists,Ω,α,β,A from D")
}
