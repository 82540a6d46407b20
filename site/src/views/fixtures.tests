// What the page tests share: a small project, and the ways to work the page and read it back.
import json
import test_tabs { BrowserTab, css, open_tab }
import ../rules/helpers { tree, two_families, written }
import ../rules/project { Project, Table }

// Small enough to work out by hand. "tree" fits the two families, "bird" cuts across them, "fish"
// has a gap, and "moth" survives nowhere.
pub const small_table = """
  Passage,A,B,C,D
  tree,oak,oak,ash,ash
  bird,wren,rook,wren,rook
  fish,pike,eel,pike,p[…]
  moth,,?,lac.,
  """

// The field of the table's dialog that holds the table.
pub const table_field = "#table-text"

pub fn open_project(
  table: Str = small_table,
  links: Str = two_families,
  is_loose: Bool = false,
) -> BrowserTab {
  tab = open_tab("/")
  project = Project { title: "Test", table: Table { text: table, is_loose }, stemma: tree(links) }
  tab.store(:local, "project", json.encode(project))
  tab.reload()
  tab
}

pub fn figures(tab: BrowserTab) -> List<Text> { tab.texts(css(".figures dd")) }

pub fn card(name: Str) -> Text { css(".card-place[data-book='{name}']") }

// The lines of text on a book's card, after its name.
pub fn notes(tab: BrowserTab, name: Str) -> List<Text> {
  tab.texts(css(".card-place[data-book='{name}'] .note"))
}

// What's written on the branch above each of these books.
pub fn labels(tab: BrowserTab, names: Str) -> List<Text> {
  names.words().list().map(name => tab.texts(css(".branch[data-book='{name}'] text")).join(""))
}

pub fn saved_project(tab: BrowserTab) -> Project {
  json.try_decode<Project>(tab.stored(:local, "project") else "") else panic("it's saved")
}

// The tree as it's saved, in the form that `tree` reads.
pub fn saved_tree(tab: BrowserTab) -> Text { written(saved_project(tab).stemma) }

pub fn select(tab: BrowserTab, name: Str) { tab.press_in(card(name), "enter") }

// Picks up one book's card, and holds it over another's.
pub fn carry(tab: BrowserTab, book: Str, over: Str) {
  tab.hover(card(book))
  tab.pointer_down()
  tab.hover(card(over))
}

pub fn drop(tab: BrowserTab, book: Str, on: Str) {
  carry(tab, book, on)
  tab.pointer_up()
}

// Picks an item of the Project menu.
pub fn choose(tab: BrowserTab, item: Str) {
  tab.click("Project")
  tab.click(item)
}

// Downloads the findings, and returns their lines. The first has the headings.
pub fn findings(tab: BrowserTab) -> List<Text> {
  choose(tab, "Download the findings as CSV")
  (tab.downloads().last() else panic("there's a download")).text().lines().map(line => Text(line))
}

// Starts a project from this table, and returns what the dialog said of it.
pub fn paste_table(tab: BrowserTab, table: Str) -> List<Text> {
  tab.click("Use your own table")
  tab.type(css(table_field), table)
  said = tab.texts(css(".check"))
  tab.click("Use this table")
  said
}

// Replaces the table's text in the dialog for corrections, or else what's in another of its fields.
pub fn correct(tab: BrowserTab, text: Str, field: Str? = none) {
  choose(tab, "Correct the table…")
  tab.type(field else css(table_field), text)
  tab.click("Use this table")
}

// Drops a project's file on the page.
pub fn open_file(tab: BrowserTab, contents: [u8]) {
  tab.add_file("saved.json", "application/json", contents)
  tab.drop_files(css(".stage"), ["saved.json"])
}
