import test_tabs { BrowserTab, css, role }
import ./fixtures { labels, notes, open_project }

with test_tabs

fn inferences(tab: BrowserTab) -> List<Text> { tab.texts(css(".inferences > div")) }

test "a passage that fits is traced through the tree, and a tie is shown as uncertain" {
  tab = open_project()
  tab.click("tree: 1 change")
  expect tab.is_visible("Fits this tree: 1 change, the fewest that 2 wordings allow.")
  expect tab.texts(css(".readings li")) == ["a oak A and B", "b ash C and D"]
  expect inferences(tab) == ["Ω Uncertain: equally good a oak b ash", "α a oak", "β b ash"]
  expect notes(tab, "Ω") == ["uncertain", "a or b"]
  expect notes(tab, "α") == ["oak"] and notes(tab, "C") == ["ash"]
  expect labels(tab, "α A B β C D") == ["b→a?", "", "", "a→b?", "", ""]
}

test "a passage that resists says so" {
  tab = open_project()
  expect tab.texts(css(".tile")) == ["1", "2", "1", "0"]
  tab.click("bird: 2 changes, resists")
  expect tab.has_text(css(".verdict"), "Resists this tree: 2 changes, where 1 could do.")
}

test "a damaged manuscript is shown as a gap, and not as a witness" {
  tab = open_project()
  tab.click("fish: 1 change")
  expect tab.texts(css(".readings li")) == ["a pike A and C", "b eel B"]
  expect notes(tab, "D") == ["gap", "inferred: a"]
  expect tab.count(css(".branch.inked")) == 4
  expect inferences(tab).last() == "D (gap) a pike"
  expect labels(tab, "α A B β C D") == ["", "", "a→b", "", "", ""]
}

test "nothing is inferred for a passage that survives nowhere" {
  tab = open_project()
  tab.click("moth: no change")
  expect notes(tab, "Ω") == ["unknown"] and notes(tab, "A") == ["gap"]
  expect inferences(tab)[0] == "Ω Nothing survives to go by"
  expect tab.count(css(".inked")) == 0
}

test "the arrows go round the passages, and picking one again ends the tracing" {
  tab = open_project()
  tab.click(role(:tab, "Passage"))
  tab.click("Previous passage")
  expect tab.texts(css(".panel h2")) == ["moth"]
  tab.click("Next passage")
  expect tab.texts(css(".panel h2")) == ["tree"]
  tab.click("tree: 1 change")
  expect notes(tab, "A") == ["1 gap"]
}

test "the arrow keys move along the strip" {
  tab = open_project()
  tab.click("tree: 1 change")
  tab.press("right")
  expect tab.is_focused("bird: 2 changes, resists") and notes(tab, "B") == ["rook"]
}

test "a narrow card shows a wording's letter" {
  names = "A,B,C,D,E,F,G,H,I,J,K,L,M"
  links = names.split(',').list().map(name => "{if name < "G" { "α" } else { "β" }}>{name}")
  tab = open_project("Passage,{names}\n1,?,x,x,x,x,x,y,y,y,y,y,y,y", "Ω>α Ω>β {links.join(" ")}")
  tab.click("1: 1 change")
  expect ["Ω", "α", "A", "B", "M"].flat_map(name => notes(tab, name))
    == ["a or b", "b", "gap", "b", "a"]
}

test "colors mark what resists, what each book reads, and how sure a change is" {
  tab = open_project()
  expect tab.texts(css(".tile.resists")) == ["2"]
  tab.click("fish: 1 change")
  expect tab.texts(css(".card-place.inked.ink-0 .name")) == ["Ω", "α", "A", "β", "C"]
  expect tab.texts(css(".card-place.inked.ink-1 .name")) == ["B"]
  expect tab.texts(css(".branch.certain")) == ["a→b"] and tab.count(css(".branch.possible")) == 0
  tab.click("tree: 1 change")
  expect tab.count(css(".branch.certain")) == 0 and tab.count(css(".branch.possible")) == 2
  expect tab.count(css(".branch.inked.ink-1")) == 2
}
