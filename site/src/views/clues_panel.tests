import test_tabs { BrowserTab, css, open_tab }
import ../rules/helpers { two_families }
import ./fixtures { figures, open_project, saved_tree, small_table }

with test_tabs

test "following the sample's clues leaves the scribe who used two sources" {
  tab = open_tab("/")
  expect tab.texts(css(".clue h2")) == [
    "Ghent may belong with Fleury",
    "Durham may belong with Ashby",
    "The scribe of Hereford may have used two sources",
  ]

  tab.click("Try Ghent beside Fleury −7")
  tab.click("Try Durham under Ashby −2")
  expect figures(tab) == ["28", "23", "5 of 22"]
  expect tab.texts(css(".clue p")) == [
    "It agrees with γ in 4 passages, against its own family:",
    "But 6 passages hold it where it is, under Ely:",
    "The borrowing could also have run from Hereford to γ.",
  ]

  // Line 16 doesn't hold it, since α could have had "golden" at no extra cost.
  expect tab.texts(css(".clue .chips"))
    == ["Line 2 Line 8 Line 15 Line 20", "Line 4 Line 6 Line 9 Line 12 Line 13 Line 18"]
  expect tab.texts(css(".others button")) == ["Line 10"]
  expect tab.texts(css(".suggested-arrow[data-book='Hereford']")) == ["also used γ?"]

  // γ is centered over columns 2 and 3 of the third row, and Hereford is in column 4 of the fourth.
  expect tab.attribute(css(".suggested-arrow path"), "d") == "M 376 382 C 376 442 486 402 486 462"
}

test "a lone coincidence is listed, and leads to its passage" {
  tab = open_project()
  expect tab.count(css(".clue")) == 0 and tab.has_text(css(".panel"), "these may be chance")
  tab.click(css(".others button"))
  expect tab.texts(css(".panel h2")) == ["bird"]
}

test "a tree that nothing resists says so" {
  tab = open_project("Passage,A,B,C,D\n1,oak,oak,ash,ash")
  expect tab.texts(css(".panel h2")) == ["Every passage fits"]
}

test "lost copies that explain nothing are tidied away" {
  tab = open_project(small_table, "{two_families} A>γ Ω>δ")
  expect tab.texts(css(".idle")) == ["The count is the same without γ and δ."]
  tab.click("Tidy the tree")
  expect saved_tree(tab) == two_families and tab.count(css(".idle")) == 0
}

test "a faint suspicion is called so, and isn't drawn on the tree" {
  rows = "1,x,x,x,y,y\n".repeat(3) + "2,x,x,y,x,y\n".repeat(2)
  tab = open_project("Passage,A,B,C,D,E\n{rows}", "Ω>α α>A α>B α>C Ω>β β>D β>E")
  expect tab.is_visible("So few coincidences could well be chance.")
  expect tab.count(css(".suggested-arrow")) == 0
}

test "a sister that's drawn as a daughter is misplaced, and her scribe isn't suspected" {
  rows = "both,y,y,x,x\n".repeat(3) + "only A,y,x,x,x\n".repeat(3)
  tab = open_project("Passage,A,B,C,D\n{rows}", "Ω>α α>A A>B Ω>C Ω>D")
  expect tab.texts(css(".clue h2")) == ["B may be in the wrong place"]
  expect tab.texts(css(".clue p"))
    == ["It shares 3 wordings with Ω that this tree puts down to coincidence."]
  expect tab.count(css(".suggested-arrow")) == 0
  tab.click("Try B under α −3")
  expect tab.texts(css(".panel h2")) == ["Every passage fits"]
}

test "a scribe who may have used two other books has a note for each" {
  rows = "1,y,y,x,x,x,x\n".repeat(6)
    + "2,y,x,y,x,x,x\n".repeat(4)
    + "3,y,x,x,x,y,x\n".repeat(4)
    + "4,x,x,y,y,x,x\n5,x,x,x,x,y,y\n".repeat(6)
  tab = open_project("Passage,A,B,C,D,E,F\n{rows}", "Ω>α α>A α>B Ω>β β>C β>D Ω>γ γ>E γ>F")
  (first, second) = (
    css(".suggested-arrow text", text: "also used C?"),
    css(".suggested-arrow text", text: "also used E?"),
  )
  expect not tab.bounding_box(first).overlaps(tab.bounding_box(second))
}

// Seven families of two, from M0 and M1 on. Each has four wordings of its own, before these rows.
fn open_families(rows: Str, second_links: Str = "") -> BrowserTab {
  names = List.filled_by(14, at => "M{at}")
  own = List.filled_by(7, family => shared_by(2 * family, 2 * family + 1, 4))
  links = List.filled_by(7, at => "Ω>f{at} f{at}>M{2 * at} f{at}>M{2 * at + 1}")
  open_project("Passage,{names.join(",")}{own.join("")}{rows}", "{links.join(" ")} {second_links}")
}

// Rows for those families, in which just these two manuscripts share a wording.
fn shared_by(one: Int, other: Int, times: Int) -> Text {
  cells = List.filled_by(14, at => if at == one or at == other { "y" } else { "x" })
  "\nshared,{cells.join(",")}".repeat(times)
}

// With so many manuscripts, the cards are narrow, and they're all in one row.
test "no note on a second source covers another, whichever scribes are suspected" {
  set_time_limit(2m)
  pairs: List<(Int, Int)> =
    each([(0, 4), (0, 8), (0, 12)], [(0, 6), (1, 8), (2, 10)], [(2, 8), (4, 10), (4, 12), (5, 6)])
  tab = open_families(pairs.map(((one, other)) => shared_by(one, other, 3)).join(""))
  notes = tab.texts(css(".suggested-arrow text"))
  expect notes.size == pairs.size
  boxes = notes.map(note => tab.bounding_box(css(".suggested-arrow text", text: note)))
  for at, box in boxes { expect not boxes[..at].any(earlier => box.overlaps(earlier)) }
}

test "a clue's button draws its second source, which then isn't suggested" {
  tab = open_tab("/")
  expect tab.count(css(".suggested-arrow")) == 1 and not tab.is_visible("Could be chance")
  tab.click("Draw γ as Hereford’s second source −4")
  expect figures(tab) == ["33", "23", "10 of 22"]
  expect tab.texts(css(".clue h2"))
    == ["Ghent may belong with Fleury", "Durham may belong with Ashby"]
  expect tab.count(css(".suggested-arrow")) == 0 and tab.count(css(".second-link")) == 1
  tab.click("Undo")
  expect figures(tab)[0] == "37" and tab.is_disabled("Undo")
}

test "a clue that could be chance accuses no scribe, and can still be drawn" {
  rows = "1,ash,ash,oak,oak,oak\n".repeat(3)
    + "4,oak,oak,ash,ash,oak\n".repeat(3)
    + "7,oak,elm,elm,oak,oak\n".repeat(2)
  tab = open_project("Passage,A,B,C,D,E\n{rows}", "{two_families} Ω>E")
  expect tab.texts(css(".panel h3, .clue h2"))
    == ["Could be chance", "B shares a few wordings with C"]
  expect figures(tab)[0] == "10"
  tab.click("Draw C as B’s second source −2")
  expect figures(tab)[0] == "8" and tab.texts(css(".panel h2")) == ["Every passage fits"]
}

test "a clue that could be chance goes last, even if it has more coincidences" {
  // Two families have so many wordings of their own that four coincidences are few.
  held = shared_by(0, 1, 14) + shared_by(2, 3, 14)
  tab = open_families(held + shared_by(0, 2, 4) + shared_by(4, 6, 3))
  expect tab.texts(css(".panel h3, .clue h2")) == [
    "The scribe of M4 may have used two sources",
    "Could be chance",
    "M0 shares a few wordings with M2",
  ]
}

test "a clue's button says if it replaces a second source, and there's none for a fifth" {
  rows = shared_by(0, 2, 4) + shared_by(4, 6, 3)
  tab = open_families(rows, second_links: "M8~M0 M8~M10 M8~M11 M8~M12")
  expect tab.texts(css(".clue h2")) == [
    "The scribe of M0 may have used another source",
    "The scribe of M4 may have used two sources",
  ]

  expect tab.texts(css(".clue .try")).filter(it => it.starts_with("Draw"))
    == ["Draw M2 as M0’s second source, in place of M8 −4"]
  expect tab.count(css(".clue .no-room")) == 1
  tab.click("Draw M2 as M0’s second source, in place of M8 −4")
  expect saved_tree(tab).ends_with("f6>M13 M8~M10 M8~M11 M8~M12 M2~M0")
}

test "a suggestion's line goes round the cards between its two books" {
  rows = "1,x,x,x,y,y,x,x\n".repeat(4) + "2,y,y,y,y,x,x,x\n".repeat(4)
  tab = open_project("Passage,A,B,C,D,E,F,G\n{rows}", "Ω>A A>B B>C C>D Ω>E Ω>F Ω>G")
  expect tab.texts(css(".suggested-arrow text")) == ["also used E?"]

  // The cards of B and C end at 226, and the line passes down their right sides.
  expect tab.attribute(css(".suggested-arrow path"), "d")
    == "M 250 236 C 250 296 236.5 256 236.5 316 L 236.5 382 C 236.5 442 230.5 402 230.5 462 "
      + "L 230.5 528 C 230.5 588 214 548 214 608"
}

const damaged_family = "Ω>A Ω>B Ω>S S>T S>D D>E D>F"

fn damaged_table(rows: Str) -> Text { "Passage,A,B,S,T,D,E,F{rows}" }

test "a damaged manuscript gets its family's clue, which credits the wordings to its copies" {
  rows = List.filled_by(4, at => "\n{at + 1},oak,oak,ash,ash,,oak,oak").join("")
  tab = open_project(damaged_table(rows), damaged_family)
  expect figures(tab) == ["8", "4", "4 of 4"]
  expect tab.texts(css(".clue h2, .clue p, .clue .chips")) == [
    "D may belong with Ω",
    "D’s copies share 4 wordings with Ω that this tree puts down to coincidence.",
    "1 2 3 4",
    "D itself has a gap in each of these passages.",
  ]

  tab.click("Try D under Ω −4")
  expect figures(tab) == ["4", "4", "0 of 4"] and tab.is_visible("Every passage fits")
}

test "a gap with no reading below it supports no clue" {
  tab = open_project(damaged_table("\n1,oak,oak,ash,ash,,,".repeat(4)), damaged_family)
  expect figures(tab)[0] == "4" and tab.count(css(".clue")) == 0
}

test "a damaged manuscript's copies may side with a survivor above its source" {
  table = "Passage,A,B,C,D,E{"\n1,oak,ash,lac.,oak,oak".repeat(2)}"
  tab = open_project(table, "Ω>A A>B B>C C>D C>E")
  expect figures(tab)[0] == "4" and tab.texts(css(".clue .try")) == ["Try C under Ω −2"]
}

test "a manuscript that's damaged in only some of a clue's passages is credited with the rest" {
  rows = "\n1,oak,oak,ash,ash,oak,oak,oak\n2,oak,oak,ash,ash,,oak,oak\n3,oak,oak,ash,ash,?,oak,oak"
  tab = open_project(damaged_table(rows), damaged_family)
  expect tab.texts(css(".clue p, .clue .chips")) == [
    "D or its copies share 3 wordings with Ω that this tree puts down to coincidence.",
    "1 2 3",
    "D itself has a gap in 2 of these, where the wording is its copies’:",
    "2 3",
  ]
}

test "a clue of two sources credits damaged manuscripts' copies too" {
  (times, heading) = each(
    (2, "A’s copies share a few wordings with D’s copies"),
    (3, "The scribe of A may have used two sources"),
  )
  rows = "\n1,,yew,yew,oak,oak,,yew,yew,oak,oak".repeat(times)
    + "\n2,elm,elm,elm,elm,elm,ash,ash,ash,ash,ash".repeat(3)
  tab = open_project(
    "Passage,A,G,H,B,C,D,E,F,T,U{rows}",
    "Ω>α α>A A>G A>H α>B α>C Ω>β β>D D>E D>F β>T β>U",
  )
  expect tab.texts(css(".clue h2")) == [heading]
  expect tab.texts(css(".clue p"))[..3] == [
    "A’s copies agree with D’s copies in {times} passages, against its own family:",
    "A itself has a gap in each of these passages.",
    "D itself has a gap in each of these passages.",
  ]
}

test "the other book of a clue may be damaged in only some of its passages" {
  tab = open_project(
    """
      Passage,A,G,H,B,C,D,E
      1,yew,yew,yew,oak,oak,yew,oak
      2,,yew,yew,oak,oak,yew,oak
      3,,yew,yew,oak,oak,yew,oak
      4,elm,elm,elm,elm,elm,ash,ash
      5,elm,elm,elm,elm,elm,ash,ash
      6,elm,elm,elm,elm,elm,ash,ash
      """,
    "Ω>α α>A A>G A>H α>B α>C Ω>β β>D β>E",
  )
  expect figures(tab)[0] == "9"
  expect tab.texts(css(".clue h2, .clue p, .clue .chips, .clue .try")) == [
    "The scribe of D may have used two sources",
    "It agrees with A or its copies in 3 passages, against its own family:",
    "1 2 3",
    "A itself has a gap in 2 of these, where the wording is its copies’:",
    "2 3",
    "But 3 passages hold it where it is, under β:",
    "4 5 6",
    "The borrowing could also have run from D to A.",
    "Draw A as D’s second source −3",
    "Try D under A ±0",
  ]
}

// E and F each have errors of their own, so neither would do as the source of X.
test "the other book of a clue may be damaged as well" {
  rows = "\n1,,oak,oak,oak,ash,ash,ash".repeat(2)
    + "\n2,,elm,ash,ash,ash,ash,ash\n3,,ash,elm,ash,ash,ash,ash"
  tab = open_project("Passage,D,E,F,X,A,B,C{rows}", "Ω>D D>E D>F Ω>A A>X Ω>B Ω>C")
  expect tab.texts(css(".clue h2, .clue p, .clue .try")) == [
    "X may belong with D",
    "It shares 2 wordings with D’s copies that this tree puts down to coincidence.",
    "D itself has a gap in each of these passages.",
    "Try X under D −2",
  ]
}
