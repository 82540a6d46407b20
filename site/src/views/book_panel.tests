import test_tabs { css, role }
import ../rules/helpers { two_families }
import ./fixtures {
  card, correct, figures, findings, open_project, saved_tree, select, small_table,
}

with test_tabs

test "a lost copy's text is reconstructed, with its ties" {
  tab = open_project()
  tab.click(card("α"))
  expect tab.texts(css(".kin")) == ["A lost copy of Ω. The source of A and B."]
  expect tab.texts(css(".text li")) == [
    "tree oak perhaps changed here",
    "bird Uncertain: equally good a wren b rook",
    "fish pike",
    "moth Nothing survives to go by",
  ]
}

test "a surviving text is shown as it is, gaps and all" {
  tab = open_project()
  select(tab, "D")
  expect tab.texts(css(".text li"))
    == ["tree ash", "bird rook perhaps changed here", "fish p[…] gap", "moth gap"]
  expect not tab.is_visible("Remove")
  tab.click(card("B"))
  expect tab.texts(css(".text li"))[2] == "fish eel changed here"
}

test "a book is moved from a menu, which says what each place would cost" {
  tab = open_project()
  tab.click(card("B"))
  tab.click("Move")
  expect tab.texts(role(:menuitem)).has("Copied from A ±0") and tab.count(role(:menuitem)) == 10
  tab.click("Copied from C +1")
  expect saved_tree(tab) == "Ω>α α>A Ω>β β>C β>D C>B"
  expect figures(tab) == ["5", "3", "2 of 4"]
  expect tab.texts(css(".last-move p")) == ["B copied from C 4 → 5 +1"]
  expect tab.texts(css(".last-move .chips")) == ["nothing", "tree"]
}

test "lost copies are added and removed" {
  tab = open_project()
  tab.click(card("A"))
  tab.click("Add a lost copy above")
  tab.click("Add a lost copy below")
  expect saved_tree(tab) == "Ω>α α>γ γ>A α>B Ω>β β>C β>D γ>δ"
  tab.click(card("α"))
  tab.click("Remove")
  expect saved_tree(tab) == "Ω>γ γ>A Ω>B Ω>β β>C β>D γ>δ"
  expect tab.texts(css(".panel h2")) == ["Ω"] and not tab.is_visible("Move")
}

test "Undo and Redo go through the changes, even one that added the book being shown" {
  tab = open_project()
  expect tab.is_disabled("Undo")
  tab.click(card("A"))
  tab.click("Add a lost copy below")
  tab.press("ctrl+z")
  expect saved_tree(tab) == two_families and tab.texts(css(".panel h2")) == ["Ω"]
  tab.click("Redo")
  expect saved_tree(tab) == "{two_families} A>γ" and tab.is_disabled("Redo")
  tab.reload()
  expect tab.is_visible(card("γ"))
}

test "Undo can't erase what another tab has done" {
  tab = open_project()
  tab.click(card("A"))
  tab.click("Add a lost copy below")
  other = open_project(small_table, "Ω>A A>B B>C C>D")
  expect tab.is_disabled("Undo") and figures(tab) == figures(other) and figures(tab)[0] == "6"
}

test "a lost book is told apart from a manuscript that has its name" {
  tab = open_project("Passage,A,B\n1,oak,oak", "Ω>α α>A α>B")
  correct(tab, "Passage,A,B,Ω,α\n1,oak,oak,elm,oak")
  tab.click(card("A"))
  expect tab.texts(css(".kin")) == ["A surviving copy of α (lost)."]
  tab.click("Move")
  expect tab.texts(role(:menuitem)).filter(item => item.starts_with("Copied from Ω"))
    == ["Copied from Ω (lost) ±0", "Copied from Ω +1"]
  tab.click("Copied from Ω (lost) ±0")
  expect tab.texts(css(".last-move p")) == ["A copied from Ω (lost) 1 → 1 ±0"]
  tab.click("1: 1 change")
  expect tab.texts(css(".inferences > div")) == ["Ω (lost) a oak", "α (lost) a oak"]
  expect findings(tab)[0].ends_with("Resists,Ω (lost),α (lost)")
}
