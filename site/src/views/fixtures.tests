import json
import test_tabs { BrowserTab, css, open_tab }
import ../rules/helpers { tree, written }
import ../rules/project { Project, Table }

// Small enough to work out by hand. "tree" fits the two families, "bird" cuts across them, "fish"
// has a gap, and "moth" survives nowhere.
pub const small_table = """
  Passage,A,B,C,D
  tree,oak,oak,ash,ash
  bird,wren,rook,wren,rook
  fish,pike,eel,pike,p[…]
  moth,,?,lac.,
  """

pub const two_families = "Ω>α α>A α>B Ω>β β>C β>D"

pub fn open_project(
  table: Str = small_table,
  links: Str = two_families,
  is_loose: Bool = false,
) -> BrowserTab {
  tab = open_tab("/")
  project = Project { title: "Test", table: Table { text: table, is_loose }, stemma: tree(links) }
  tab.store(:local, "project", json.encode(project))
  tab.reload()
  tab
}

pub fn figures(tab: BrowserTab) -> List<Text> { tab.texts(css(".figures dd")) }

pub fn card(name: Str) -> Text { css(".card-place[data-book='{name}']") }

// The lines of text on a book's card, after its name.
pub fn notes(tab: BrowserTab, name: Str) -> List<Text> {
  tab.texts(css(".card-place[data-book='{name}'] .note"))
}

// What's written on the branch above each of these books.
pub fn labels(tab: BrowserTab, names: Str) -> List<Text> {
  names.words().list().map(name => tab.texts(css(".branch[data-book='{name}'] text")).join(""))
}

// The tree as it's saved, in the form that `tree` reads.
pub fn saved_tree(tab: BrowserTab) -> Text {
  project = json.try_decode<Project>(tab.stored(:local, "project") else "") else panic("it's saved")
  written(project.stemma)
}

pub fn choose(tab: BrowserTab, item: Str) {
  tab.click("Project")
  tab.click(item)
}
