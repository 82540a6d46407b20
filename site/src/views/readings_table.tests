import test_tabs { BrowserTab, css, wait }
import ./fixtures { card, notes, open_project }

with test_tabs

fn rows(tab: BrowserTab) -> List<Text> { tab.texts(css(".readings-table tbody tr")) }

test "the table has every reading as it was given, and follows the tree" {
  tab = open_project()
  expect tab.texts(css(".readings-table thead th"))
    == ["Passage", "Changes", "Fit", "A", "B", "C", "D"]
  expect rows(tab) == [
    "tree 1 fits a oak a oak b ash b ash",
    "bird 2 resists a wren b rook a wren b rook",
    "fish 1 fits a pike b eel a pike gap p[…]",
    "moth 0 fits gap gap ? gap lac. gap",
  ]

  tab.click(card("B"))
  tab.click("Move")
  tab.click("Copied from D ±0")
  expect rows(tab)[..2]
    == ["tree 2 resists a oak a oak b ash b ash", "bird 1 fits a wren b rook a wren b rook"]
}

test "a passage is found by its words, and traced from its row" {
  tab = open_project()
  tab.type(css(".readings-table input[type=search]"), "eel")
  wait(1s)
  expect rows(tab).size == 1
  tab.click(css(".readings-table button", text: "fish"))
  expect notes(tab, "B") == ["eel"]
}
