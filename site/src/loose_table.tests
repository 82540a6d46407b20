// The box that ignores capitals and punctuation.
import test_tabs { BrowserTab, css, open_tab, wait }
import ./rules/helpers { two_families }
import ./views/fixtures {
  carry, choose, figures, findings, notes, open_file, open_project, saved_tree, select, table_field,
}

with test_tabs

const box = "Ignore capitals and punctuation"

const orford = """
  Passage,A,B,C,D
  1,of Orford,"of orford,",of Orford,"of orford,"
  2,The oak,the oak.,the ash,the ash
  """

fn toggle(tab: BrowserTab) {
  choose(tab, "Correct the table…")
  tab.click(box)
  tab.click("Use this table")
}

fn has_note(tab: BrowserTab) -> Bool { tab.is_visible("Ignoring capitals and punctuation") }

fn text_of(tab: BrowserTab, name: Str) -> List<Text> {
  select(tab, name)
  tab.texts(css(".text li"))
}

test "a passage that differs only in capitals and punctuation stops resisting" {
  tab = open_project(orford)
  expect figures(tab) == ["4", "3", "1 of 2"] and tab.is_visible("1: 2 changes, resists")
  expect not has_note(tab)
  toggle(tab)
  expect figures(tab) == ["1", "1", "0 of 2"] and has_note(tab) and saved_tree(tab) == two_families
  expect text_of(tab, "Ω") == ["1 of Orford", "2 Uncertain: equally good a The oak b the ash"]
}

test "a lost copy reads a wording's commonest form, in its panel and in the findings" {
  tab = open_project("Passage,A,B,C,D,E\n1,oak,Ash,ash!,ash!,oak", "Ω>A Ω>B Ω>C Ω>D Ω>E")
  expect figures(tab)[0] == "3" and text_of(tab, "Ω") == ["1 Uncertain: equally good a oak b ash!"]
  toggle(tab)
  expect figures(tab)[0] == "2" and text_of(tab, "Ω") == ["1 ash!"]
  expect findings(tab)[1..] == ["1,2,1,yes,ash!"]
  tab.click("1: 2 changes, resists")
  expect tab.texts(css(".readings .wording")) == ["a ash!", "b oak"]
}

test "a new table can ignore them, and then spelling, accents and word division still count" {
  tab = open_project()
  tab.click("Use your own table")
  tab.type(css(table_field), """
    Passage;A;B
    1;ΛΌΓΟΣ;λόγος
    2;Þorn;þorn
    3;“Come,” he said;come he said
    4;to-day;today
    5;bell — book;bell book
    6;(and) so;and so
    7;to day;today
    8;café;cafe
    9;froste;frost
    10;bell & book;bell book
    """)
  tab.click(box)
  tab.click("Use this table")
  expect tab.texts(css(".tile")).join(" ") == "0 0 0 0 0 0 1 1 1 1" and has_note(tab)
}

fn suspected_of_a_stop() -> BrowserTab {
  rows = List.filled_by(9, at => match at / 3 {
    0 => "{at + 1},ash,ash,oak,oak,oak"
    1 => "{at + 1},oak,oak,ash,ash,oak"
    else => "{at + 1},elm,Elm.,Elm.,elm,elm"
  })

  open_project("Passage,A,B,C,D,E\n{rows.join("\n")}", "{two_families} Ω>E")
}

test "a second source that only explained capitals stays drawn, and saves nothing" {
  tab = suspected_of_a_stop()
  expect figures(tab)[0] == "12"
  expect tab.texts(css(".clue h2")) == ["The scribe of B may have used two sources"]
  tab.click("Draw C as B’s second source −3")
  expect figures(tab)[0] == "9"
  toggle(tab)
  expect figures(tab) == ["6", "6", "0 of 9"] and tab.is_visible("Every passage fits")
  expect tab.is_visible(css(".second-link[data-book='B']"))
  select(tab, "B")
  expect tab.texts(css(".saving, .passages"))
    == ["Its second source is C. The link saves 0 changes.", "Borrowed nothing"]
  expect findings(tab)[1..].all(line => line.ends_with(",no"))
}

test "the clues and the costs of moves ignore them too" {
  tab = suspected_of_a_stop()
  select(tab, "B")
  tab.click("Move")
  expect tab.is_visible("Copied from C +3")
  tab.press("escape")
  toggle(tab)
  expect tab.is_visible("Every passage fits") and tab.count(css(".clue, .suggested-arrow")) == 0
  select(tab, "B")
  tab.click("Move")
  expect tab.is_visible("Copied from C +6")
}

test "the box is one step of Undo, and is kept in the browser and in a file" {
  tab = suspected_of_a_stop()
  tab.click("Draw C as B’s second source −3")
  toggle(tab)
  tab.click("Undo")
  expect figures(tab)[0] == "9" and not has_note(tab)
  tab.click("Redo")
  tab.reload()
  expect figures(tab)[0] == "6" and has_note(tab)

  choose(tab, "Save the project to a file")
  choose(tab, "Open the sample")
  expect figures(tab)[0] == "37" and not has_note(tab)
  open_file(tab, tab.downloads()[0].body)
  expect figures(tab)[0] == "6" and has_note(tab)

  choose(tab, "Correct the table…")
  expect tab.is_checked(box)
  tab.click("Cancel")
  tab.click("Use your own table")
  expect not tab.is_checked(box)
}

test "the sample has 37 changes either way" {
  tab = open_tab("/")
  toggle(tab)
  expect figures(tab) == ["37", "23", "14 of 22"] and has_note(tab)
}

test "ticking and unticking leaves the page, the findings and the project as they were" {
  tab = open_project(orford, "{two_families} D~B")
  before = (findings(tab), tab.texts(css("main")), tab.stored(:local, "project"))
  toggle(tab)
  expect findings(tab) != before.0
  toggle(tab)
  expect (findings(tab), tab.texts(css("main")), tab.stored(:local, "project")) == before
}

test "a correction that was begun in one tab doesn't take back another's tick" {
  tab = open_project(orford)
  choose(tab, "Correct the table…")
  tab.type("Title of the work", "Mine")
  toggle(open_tab("/"))
  expect tab.is_disabled("Use this table") and tab.has_text(css(".check"), "in another tab")
}

test "a manuscript is quoted in its own form, wherever it's shown" {
  tab = open_project(orford, is_loose: true)
  expect text_of(tab, "B") == ["1 of orford,", "2 the oak."]
  expect tab.texts(css(".readings-table tbody tr")) == [
    "1 0 fits a of Orford a of orford, a of Orford a of orford,",
    "2 1 fits a The oak a the oak. b the ash b the ash",
  ]

  tab.click("2: 1 change")
  expect notes(tab, "B") == ["the oak."] and notes(tab, "α") == ["The oak"]
  expect tab.texts(css(".readings li")) == ["a The oak A and B B: the oak.", "b the ash C and D"]
  carry(tab, "B", "C")
  expect tab.texts(css(".preview .lost li")) == ["2 the oak."]
}

test "a passage is found by any form of its wordings" {
  tab = open_project(orford, is_loose: true)
  tab.type(css(".readings-table input[type=search]"), "oak.")
  wait(1s)
  expect tab.texts(css(".readings-table tbody .link")) == ["2"]
}

const marks_of_damage = "Passage,A,B,C,D\n1,??,. . .,elm,elm\n2,***,†,elm,elm\n3,(…),⟨…⟩,elm,elm"

test "marks of damage that are all punctuation become gaps, and don't agree" {
  tab = open_project(marks_of_damage, "Ω>α α>A α>C Ω>β β>B β>D")
  expect figures(tab) == ["6", "6", "0 of 3"]
  choose(tab, "Correct the table…")
  expect tab.texts(css(".check")) == ["4 manuscripts (A, B, C, D), 3 passages and 0 gaps."]
  tab.click(box)
  expect tab.texts(css(".check")) == ["4 manuscripts (A, B, C, D), 3 passages and 6 gaps."]
  tab.click("Use this table")
  expect figures(tab) == ["0", "0", "0 of 3"] and tab.count(css(".clue")) == 0
  expect tab.texts(css(".readings-table tbody tr"))[0] == "1 0 fits gap ?? gap . . . a elm a elm"
  expect notes(tab, "A") == ["3 gaps"]
    and text_of(tab, "A") == ["1 ?? gap", "2 *** gap", "3 (…) gap"]
  expect findings(tab)[1] == "1,0,0,no,elm,elm,elm"
  tab.click("Undo")
  expect figures(tab) == ["6", "6", "0 of 3"]
}

test "a cell of punctuation needs no change once it's ignored, but a symbol or an omission does" {
  (a, b, changes) = each(
    (",", ";", "0"),
    ("!", "oak", "0"),
    ("oak!", "Oak", "0"),
    ("&", "oak", "1"),
    ("+", "oak", "1"),
    ("om.", "oak", "1"),
  )
  tab = open_project("Passage\tA\tB\n1\t{a}\t{b}", "Ω>A Ω>B")
  expect figures(tab)[0] == "1"
  toggle(tab)
  expect figures(tab)[0] == changes
}
