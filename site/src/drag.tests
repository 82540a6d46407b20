import test_tabs { BoundingBox, BrowserTab, css, open_tab, wait }
import ./rules/layout { card_height }
import ./rules/helpers { two_families }
import ./views/fixtures { card, carry, figures, notes, open_project, saved_tree }

with test_tabs

// These are points of the drawing, in which the small project's cards are 148 apart.
const on_a = (158.0, 350.0)
const on_b = (306.0, 350.0)
const on_c = (454.0, 350.0)
const above_d = (602.0, 296.0)
const on_alpha = (232.0, 200.0)
const nowhere = (60.0, 60.0)

fn point(tab: BrowserTab, at: (F64, F64)) { tab.point_at(css("#tree"), at.0, at.1) }

fn carry_between(tab: BrowserTab, from: (F64, F64), to: (F64, F64)) {
  point(tab, from)
  tab.pointer_down()
  point(tab, to)
}

test "a carried branch shows what it would gain and lose, and the drop does just that" {
  tab = open_project()
  carry_between(tab, on_b, above_d)
  expect tab.texts(css(".preview h2")) == ["B and D from one lost copy"]
  expect tab.texts(css(".preview .sum")) == ["Changes needed: 4 → 4 ±0"]
  expect tab.texts(css(".preview .gained li")) == ["bird rook"]
  expect tab.texts(css(".preview .lost li")) == ["tree oak"]
  expect tab.texts(css(".tile")) == ["+1", "−1", "1", "0"]
  expect saved_tree(tab) == two_families

  tab.pointer_up()
  expect saved_tree(tab) == "Ω>α α>A Ω>β β>C β>γ γ>D γ>B"
  expect tab.texts(css(".tile")) == ["2", "1", "1", "0"]
  expect tab.texts(css(".last-move .chips")) == ["bird", "tree"]
  expect tab.count(css(".preview")) == 0 and tab.count(css(".kin")) == 0
  tab.click("Undo")
  expect saved_tree(tab) == two_families and tab.count(css(".last-move")) == 0
}

test "every place is marked with its cost, and a drop on a card makes that the source" {
  tab = open_project()
  carry_between(tab, on_b, on_c)
  expect tab.texts(css(".mark:not(.beside)")) == ["±0", "±0", "+1", "+1", "±0"]
  expect tab.count(css(".mark.worse")) == 3 and tab.count(css(".mark.better")) == 0
  expect tab.count(css(".mark.aimed[data-book='C']:not(.beside)")) == 1
  expect tab.texts(css(".mark.beside")) == ["±0", "±0", "±0", "+1", "±0"]
  tab.pointer_up()
  expect saved_tree(tab) == "Ω>α α>A Ω>β β>C β>D C>B" and figures(tab)[0] == "5"
}

test "no place is marked that would make a loop, or give a book the same source twice" {
  tab = open_project(links: "{two_families} C~B")
  hold(tab, "B", "C")
  expect tab.count(css(".mark[data-book='C']:not(.beside)")) == 0
  expect tab.count(css(".mark[data-book='D']:not(.beside)")) == 1
  tab.pointer_up()
  hold(tab, "C", "B")
  expect tab.count(css(".mark[data-book='B']:not(.beside)")) == 0
  expect tab.count(css(".mark.beside[data-book='B']")) == 1
  tab.pointer_up()
  expect saved_tree(tab) == "{two_families} C~B" and tab.is_disabled("Undo")
}

test "a drop in empty space, inside the branch itself or on its own source does nothing" {
  set_time_limit(2m)
  (from, to) = each((on_b, nowhere), (on_alpha, on_a), (on_b, on_alpha))
  tab = open_project()
  carry_between(tab, from, to)
  expect tab.has_text(css(".preview h2"), "Moving")
  tab.pointer_up()
  expect saved_tree(tab) == two_families and tab.is_disabled("Undo")
}

test "Escape puts the branch back, and the next click still works" {
  tab = open_project()
  carry_between(tab, on_b, on_c)
  tab.press("escape")
  point(tab, above_d)
  tab.pointer_up()
  expect saved_tree(tab) == two_families and tab.count(css(".mark")) == 0
  tab.click(card("A"))
  expect tab.texts(css(".panel h2")) == ["A"]
}

test "an Undo in the middle of a drag ends it" {
  tab = open_project()
  carry_between(tab, on_b, on_c)
  tab.pointer_up()
  carry(tab, "A", "D")
  tab.press("ctrl+z")
  tab.pointer_up()
  expect saved_tree(tab) == two_families
}

test "a finger carries a branch, and a second finger doesn't take it over" {
  tab = open_project()
  tab.finger_down(css("#tree"), on_b.0, on_b.1)
  tab.finger_move(css("#tree"), on_c.0, on_c.1)
  tab.finger_down(css("#tree"), on_a.0, on_a.1, finger: 2)
  tab.finger_up(finger: 2)
  expect saved_tree(tab) == two_families
  tab.finger_up()
  expect saved_tree(tab) == "Ω>α α>A Ω>β β>C β>D C>B"
}

test "a drop lands where it's aimed while the tree is zoomed in" {
  tab = open_project()
  tab.click("Zoom in")
  wait(1s)
  carry_between(tab, (306.0, 322.0), (454.0, 322.0))
  tab.pointer_up()
  expect saved_tree(tab) == "Ω>α α>A Ω>β β>C β>D C>B"
}

// Carries one book over another, and waits for the marks to finish growing.
fn hold(tab: BrowserTab, book: Str, over: Str) {
  carry(tab, book, over)
  wait(1s)
}

test "a traced wording and its card's cost can both be read" {
  tab = open_tab("/")
  tab.click("Line 16: 3 changes, resists")
  hold(tab, "Ghent", "Fleury")
  expect notes(tab, "Ashby") == ["He passed up a sliver", "key"]
  expect tab.texts(css(".preview .sum")) == ["Changes needed: 37 → 32 −5"]
  cost = css(".mark[data-book='Ashby']:not(.beside)")
  expect tab.texts(cost) == ["+2"]
  for line in notes(tab, "Ashby") {
    words = tab.bounding_box(css(".card-place[data-book='Ashby'] .note", text: line))
    expect not tab.bounding_box(cost).overlaps(words)
  }
}

// Where each part of the drawing is that `selector` finds, for each of these books.
fn boxes(tab: BrowserTab, books: [Text], selector: fn(Str) -> Text) -> List<BoundingBox> {
  found = books.map(book => css(selector(book))).filter(target => tab.count(target) > 0)
  found.map(target => tab.bounding_box(target))
}

// The cards have two lines of wording, a gap, a tie, a summary or, if they're narrow, a letter.
test "no cost covers a card's text or another cost, even enlarged or on a phone" {
  set_time_limit(3m)
  (width, is_traced, is_narrow) = (each(1280, 390), each(true, false), each(false, true))
  others = if is_narrow { "E F G H I J K L M".words().list() } else { [] }
  (long, short) = ("in the year of the long gray fog", "in the year of the dry spring")
  tab = open_project(
    "Passage,A,B,C,D,{others.join(",")}\n1,{long},{long},{short},[…]",
    "Ω>α α>A A>B Ω>C Ω>D {others.map(name => "D>{name}").join(" ")}",
  )
  tab.resize(width, 800)
  if is_traced { tab.click("1: 1 change") }
  hold(tab, "C", "A")

  books: List<Text> = ["Ω", "α", "A", "B", "C", "D", "E"]
  lines = [1, 2, 3].flat_map(
    line => boxes(
      tab,
      books,
      book => ".card-place[data-book='{book}'] text:nth-child({line}):is(.name, .note)",
    )
  )
  kinds = [".beside", ":not(.beside)"]
  marks = kinds.flat_map(kind => boxes(tab, books, book => ".mark[data-book='{book}']{kind} rect"))
  costs = kinds.flat_map(kind => boxes(tab, books, book => ".mark[data-book='{book}']{kind} text"))
  expect tab.count(css(".mark.aimed")) == 1 and marks.size >= 8 and lines.size >= 7
  for at, mark in marks {
    expect not lines.any(line => mark.overlaps(line))
    for other, cost in costs { expect mark.overlaps(cost) == (other == at) }
  }
}

test "a drop on the cost at a card's foot makes that book the source" {
  tab = open_project()
  hold(tab, "B", "D")
  (cost, leaf) =
    (tab.bounding_box(css(".mark[data-book='C']:not(.beside)")), tab.bounding_box(card("C")))

  // This is just inside the cost's lower edge. C's card begins 316 down the drawing.
  down = (cost.y + cost.height - 2.0 - leaf.y) / leaf.height * card_height
  point(tab, (on_c.0, 316.0 + down))
  tab.pointer_up()
  expect saved_tree(tab) == "Ω>α α>A Ω>β β>C β>D C>B"
}

test "the carried book's label leaves both costs of a card to be read" {
  tab = open_tab("/")
  tab.resize(each(1280, 390), 800)
  hold(tab, "Ghent", "Fleury")
  (under, above) =
    (css(".mark[data-book='Fleury']:not(.beside)"), css(".mark.beside[data-book='Fleury']"))
  expect tab.texts(under) == ["−5"] and tab.texts(above) == ["−7"]
  expect tab.texts(css(".ghost-card")) == ["Ghent"]
  label = tab.bounding_box(css(".ghost-card"))
  expect not tab.bounding_boxes(css(".mark")).any(mark => mark.overlaps(label))
}

test "the label covers no cost, wherever on a card or its stem the pointer is" {
  set_time_limit(2m)
  tab = open_project(links: "Ω>α α>A Ω>B B>C C>D")
  tab.resize(each(1280, 390), 800)
  hold(tab, "A", "D")

  // C's card begins 316 down the drawing, and B's cost hangs straight above it.
  for down in [-50.0, -20.0, 1.0, 33.0, 85.0] {
    point(tab, (454.0, 316.0 + down))
    wait(1s)
    expect tab.count(css(".mark.aimed[data-book='C']")) == 1
    label = tab.bounding_box(css(".ghost-card"))
    expect not tab.bounding_boxes(css(".mark")).any(mark => mark.overlaps(label))
  }
}
