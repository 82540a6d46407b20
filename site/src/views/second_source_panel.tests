import csv
import json
import test_tabs { BrowserTab, css, open_tab, role }
import ./fixtures {
  choose, correct, figures, findings, labels, notes, open_file, open_project, saved_tree, select,
}

with test_tabs

fn give(tab: BrowserTab, name: Str, offer: Str) {
  select(tab, name)
  tab.click("Add a second source")
  tab.click(offer)
}

fn link_text(tab: BrowserTab) -> List<Text> { tab.texts(css(".saving, .passages")) }

fn hereford_from_gamma() -> BrowserTab {
  tab = open_tab("/")
  give(tab, "Hereford", "γ −4")
  tab
}

test "a book's panel offers each second source at its cost, the best first" {
  tab = open_tab("/")
  select(tab, "Ω")
  expect not tab.is_visible("Add a second source")
  select(tab, "Hereford")
  tab.click("Add a second source")
  expect tab.texts(role(:menuitem)).join(", ")
    == "γ −4, Bruges −4, Corbie −4, Ω ±0, α ±0, Ashby ±0, Durham ±0, Ghent ±0, β ±0, Fleury ±0"
}

test "a link says what it saves and what's borrowed, and is one step of Undo" {
  tab = hereford_from_gamma()
  expect figures(tab) == ["33", "23", "10 of 22"] and labels(tab, "Hereford") == ["0"]
  expect link_text(tab) == [
    "Its second source is γ. The link saves 4 changes.",
    "Borrowed Line 2 Line 8 Line 15 Line 20",
  ]

  select(tab, "γ")
  expect tab.texts(css(".kin"))
    == ["A lost copy of α. The source of Bruges and Corbie. The second source of Hereford."]
  tab.click("Undo")
  expect figures(tab)[0] == "37" and tab.count(css(".second-link")) == 0
  tab.click("Redo")
  tab.reload()
  expect figures(tab)[0] == "33" and tab.is_visible(css(".second-link[data-book='Hereford']"))
}

test "with the sample put right, the findings list the borrowings, and the link can be removed" {
  tab = hereford_from_gamma()
  tab.click(role(:tab, "Clues"))
  tab.click("Try Ghent beside Fleury −7")
  tab.click("Try Durham under Ashby −2")
  expect figures(tab) == ["24", "23", "1 of 22"] and tab.texts(css(".others button")) == ["Line 10"]
  column = csv.rows(findings(tab).join("\n"), ',').map(row => row[row.size - 1])
  expect column[0] == "Hereford from γ" and column.size == 23
  for line in 1..=22 {
    expect column[line] == if [2, 8, 15, 20].has(line) { "yes" } else { "no" }
  }

  select(tab, "Hereford")
  tab.click("Remove the link")
  expect figures(tab)[0] == "28"
}

test "the menus allow for a second source, and offer no loop" {
  tab = hereford_from_gamma()
  for name in ["γ", "α"] {
    select(tab, name)
    tab.click("Move")
    expect not tab.texts(role(:menuitem)).any(it => it.starts_with("Copied from Hereford"))
    expect tab.texts(role(:menuitem)).any(it => it.starts_with("Copied from Ely"))
    tab.press("escape")
  }

  tab.click("Add a second source")
  expect tab.texts(role(:menuitem)).map(it => it.cut(' ').0).sorted() == ["Ely", "Fleury", "β"]
  tab.press("escape")
  select(tab, "Hereford")
  tab.click("Move")
  expect not tab.texts(role(:menuitem)).any(it => it.starts_with("Copied from γ"))
  tab.click("Copied from Fleury +3")
  expect tab.texts(css(".last-move .chips")) == ["nothing", "Line 6 Line 12 Line 18"]
  tab.press("ctrl+z")
  tab.click("Remove the link")
  tab.click("Move")
  expect tab.is_visible("Copied from Fleury +8")
}

test "a removed second source passes to the book that takes its copies" {
  tab = hereford_from_gamma()
  select(tab, "γ")
  tab.click("Remove")
  select(tab, "Hereford")
  expect link_text(tab) == ["Its second source is α. The link saves 0 changes.", "Borrowed nothing"]
  expect figures(tab)[0] == "42"
}

test "a gap makes no uncertain borrowing, and a link follows corrections to the table" {
  tab = open_project(
    "Passage,A,B,C,D\n1,oak,ash,ash,oak\n2,oak,ash,elm,oak\n3,oak,ash,[...],oak\n4,oak,[...],ash,oak",
    "Ω>A Ω>B Ω>D A>C",
  )
  expect figures(tab)[0] == "6"
  give(tab, "C", "B −1")
  expect link_text(tab) == ["Its second source is B. The link saves 1 change.", "Borrowed 1"]
  correct(tab, "Passage,A,C,D\n1,oak,ash,oak\n2,oak,elm,oak\n3,oak,[...],oak\n4,oak,ash,oak")
  expect saved_tree(tab) == "Ω>A Ω>D A>C Ω~C" and figures(tab)[0] == "3"
  correct(tab, "Passage,C,D\n1,ash,oak\n2,elm,oak\n3,[...],oak\n4,ash,oak")
  expect saved_tree(tab) == "Ω>D Ω>C"
}

test "two links can each save a change that neither saves alone" {
  tab = open_project("Passage,A,B,C,D,E\n1,oak,oak,ash,ash,ash", "Ω>A Ω>B Ω>C Ω>D Ω>E")
  select(tab, "Ω")
  expect figures(tab)[0] == "2" and tab.texts(css(".text li")) == ["1 ash"]
  give(tab, "D", "C ±0")
  expect figures(tab)[0] == "2" and notes(tab, "Ω") == ["lost, 1 uncertain"]
  expect link_text(tab)
    == ["Its second source is C. The link saves 0 changes.", "Borrowed nothing", "Uncertain 1"]
  give(tab, "E", "C −1")
  expect figures(tab)[0] == "1"
  for name in ["D", "E"] {
    select(tab, name)
    expect link_text(tab) == ["Its second source is C. The link saves 1 change.", "Borrowed 1"]
  }

  select(tab, "Ω")
  expect tab.texts(css(".text li")) == ["1 oak"]
}

const six_books = "Passage,A,B,C,D,E,F\n1,oak,oak,oak,oak,oak,ash"
const four_links = "Ω>A Ω>B Ω>C Ω>D Ω>E Ω>F A~B A~C A~D A~E"

test "a fifth link can't be drawn, and the panel says why, but one of the four can be changed" {
  tab = open_project(six_books, four_links)
  select(tab, "F")
  expect not tab.is_visible("Add a second source")
  expect tab.texts(css(".no-room"))
    == ["A tree may have 4 second sources, and this one has them all. Remove one to draw another."]
  select(tab, "E")
  tab.click("Change the second source")
  tab.click("B ±0")
  expect saved_tree(tab) == four_links.replace("A~E", "B~E")
  tab.click("Undo")
  expect saved_tree(tab) == four_links and tab.is_disabled("Undo")
}

fn link_json(book: Str, source: Str) -> Text {
  json.fill(`{"book":{"surviving":?},"source":{"surviving":?}}`, book, source)
}

test "a file keeps its second sources, and is refused if it has a fifth or a loop" {
  tab = open_project(six_books, four_links)
  choose(tab, "Save the project to a file")
  saved = tab.downloads()[0].body.utf8_lossy()
  choose(tab, "Take the tree apart")
  last = link_json("E", "A")
  (links, is_opened) =
    each((last, true), ("{last},{link_json("F", "A")}", false), (link_json("A", "B"), false))
  expect saved.contains(last)
  open_file(tab, saved.replace(last, links).bytes)
  expect tab.has_text(css(".toast"), "That isn't a project") == not is_opened
  expect saved_tree(tab) == if is_opened { four_links } else { "Ω>A Ω>B Ω>C Ω>D Ω>E Ω>F" }
}
