import csv
import test_tabs { css, open_tab }
import ./rules/helpers { two_families }
import ./views/fixtures { choose, figures, findings, open_file, open_project, saved_tree, select }

with test_tabs

test "a saved project opens again, after other work" {
  tab = open_project()
  choose(tab, "Save the project to a file")
  [saved] = tab.downloads() else panic("there's one download")
  expect saved.name == "Test.stemma.json"
  choose(tab, "Open the sample")
  expect figures(tab)[0] == "37"

  open_file(tab, saved.body)
  expect saved_tree(tab) == two_families and figures(tab) == ["4", "3", "1 of 4"]
}

test "a file that isn't a project changes nothing" {
  tab = open_project()
  tab.add_file("table.csv", "text/csv", "Passage,A,B".bytes)
  tab.drop_files(css(".stage"), ["table.csv"])
  expect tab.has_text(css(".toast"), "That isn't a project") and tab.is_disabled("Undo")
}

test "the findings are those of the tree as it's drawn" {
  tab = open_project()
  choose(tab, "Take the tree apart")
  expect saved_tree(tab) == "Ω>A Ω>B Ω>C Ω>D"
  expect findings(tab)[1] == `tree,2,1,yes,"[uncertain] oak | ash"`
}

test "a wording that a spreadsheet might run has a mark before it, in the findings alone" {
  tab = open_project("Passage,A,B\n1,- Sire,- Sire", "Ω>A Ω>B")
  select(tab, "Ω")
  expect tab.texts(css(".text li")) == ["1 - Sire"]
  expect csv.rows(findings(tab)[1], ',') == [["1", "0", "0", "no", "'- Sire"]]
}

test "saved work that can't be read is owned up to" {
  tab = open_tab("/")
  expect tab.count(css(".unreadable")) == 0
  tab.store(:local, "project", "\{")
  tab.reload()
  expect tab.is_visible(css(".unreadable")) and figures(tab)[0] == "37"
}

test "work goes on when the browser has no room to save it, and the page says so" {
  tab = open_project()
  tab.set_storage_full(true)
  choose(tab, "Take the tree apart")
  expect figures(tab)[0] == "5"
  expect tab.screen().contains("Your changes couldn't be saved on this device.")
  tab.click("Undo")
  expect figures(tab)[0] == "4"
}

test "a project that has damage in its table keeps its tree, and its findings count no damage" {
  table = "Passage,A,B,C,D\n1,oak,ash,oak,ash\n2,[– – –],[– – –],elm,elm"
  links = "Ω>α α>A α>C Ω>β β>B β>D"
  tab = open_project(table, links)
  expect saved_tree(tab) == links and tab.count(css(".unreadable")) == 0
  expect tab.texts(css(".card-place .name")) == ["Ω", "α", "A", "C", "β", "B", "D"]
  expect figures(tab) == ["1", "1", "0 of 2"]
  lines = findings(tab)
  expect lines[0].ends_with("Resists,Ω,α,β") and lines[2] == "2,0,0,no,elm,elm,elm"
}
