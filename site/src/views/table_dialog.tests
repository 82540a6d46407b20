import test_tabs { BrowserTab, css, open_tab }
import ../rules/helpers { two_families }
import ../rules/sample { sample }
import ./fixtures {
  card, choose, correct, figures, open_project, paste_table, saved_tree, small_table, table_field,
}

with test_tabs

test "a pasted table starts with every manuscript under the archetype, and can be undone" {
  tab = open_project()
  tab.click("Use your own table")
  expect tab.is_disabled("Use this table")
  tab.type("Title of the work", "Trees")
  tab.type(css(table_field), "\tA\tB\tE\n1\toak\tash\tash\n2\telm\t?\tyew")
  expect tab.texts(css(".check")) == ["3 manuscripts (A, B, E), 2 passages and 1 gap."]
  tab.click("Use this table")
  expect saved_tree(tab) == "Ω>A Ω>B Ω>E" and figures(tab) == ["2", "2", "0 of 2"]
  expect tab.is_visible("Trees")
  tab.click("Undo")
  expect saved_tree(tab) == two_families and figures(tab) == ["4", "3", "1 of 4"]
}

test "a table that can't be read says why, and Cancel changes nothing" {
  tab = open_project()
  tab.click("Use your own table")
  tab.type(css(table_field), "Passage,A,A\n1,oak,ash")
  expect tab.texts(css(".check")) == ["Two manuscripts are both called “A”."]
  expect tab.is_disabled("Use this table")
  tab.click("Cancel")
  expect tab.is_disabled("Undo")
}

test "a corrected table keeps the tree" {
  tab = open_project()
  choose(tab, "Correct the table…")
  expect tab.value(css(table_field)) == small_table
  tab.type(css(table_field), "Passage,A,B,C,E\ntree,oak,oak,ash,ash")
  tab.click("Use this table")
  expect saved_tree(tab) == "Ω>α α>A α>B Ω>β β>C Ω>E" and tab.is_visible("Test")
}

test "a renamed manuscript starts under the archetype, and leaves its copies to its source" {
  tab = open_tab("/")

  // Typing the whole sample again, key by key, would be slow.
  choose(tab, "Correct the table…")
  tab.add_file("sample.csv", "text/csv", sample().table.text.replace(",Ely,", ",Elie,").bytes)
  tab.drop_files(css(table_field), ["sample.csv"])
  tab.click("Use this table")
  links = saved_tree(tab).words().list().map(link => Text(link))
  expect links.has("Ω>Elie") and links.has("β>Hereford")
  expect figures(tab) == ["40", "23", "17 of 22"]

  // The correction is one step of Undo, and another change leaves nothing to redo.
  tab.click("Undo")
  expect figures(tab)[0] == "37" and not tab.is_disabled("Redo")
  tab.click("Draw γ as Hereford’s second source −4")
  expect figures(tab)[0] == "33" and tab.is_disabled("Redo")
}

test "a shorter table takes the place of one whose last passage was being traced" {
  tab = open_project()
  tab.click("moth: no change")
  _ = paste_table(tab, "Passage,X,Y\nonly,oak,ash")
  tab.click(css("[role=tab]", text: "Passage"))
  expect tab.texts(css(".panel h2")) == ["only"]
}

test "a file is read, either way round, unless it isn't UTF-8" {
  tab = open_project()
  tab.click("Use your own table")
  tab.add_file("old.csv", "text/csv", [0xff, 0xfe, 0x41])
  tab.drop_files(css(table_field), ["old.csv"])
  expect tab.has_text(css(".check"), "isn't UTF-8")

  tab.add_file("Trees.csv", "text/csv", "MS,1,2,3\nA,oak,elm,fir\nB,ash,elm,fir".bytes)
  tab.drop_files(css(table_field), ["Trees.csv"])
  tab.click("My rows are manuscripts")
  expect tab.texts(css(".check")) == ["2 manuscripts (A, B), 3 passages and 0 gaps."]
  tab.click("Use this table")
  tab.reload()
  expect tab.is_visible("Trees") and figures(tab) == ["1", "1", "0 of 3"]
}

test "manuscripts that are damaged in the same places aren't made into a family" {
  table = """
    Passage,A,B,C,D
    1,oak,oak,[– – –],[– – –]
    2,the long frost,the [illegible] frost,the long frost,the [illegible] frost
    3,ash,[lac.],ash,[lac.]
    4,elm,…,elm,…
    """
  tab = open_project()
  expect paste_table(tab, table) == ["4 manuscripts (A, B, C, D), 4 passages and 8 gaps."]
  expect figures(tab) == ["0", "0", "0 of 4"]
  expect tab.is_visible("Every passage fits") and tab.count(css(".clue")) == 0
  tab.click(card("Ω"))
  expect tab.texts(css(".text li")) == ["1 oak", "2 the long frost", "3 ash", "4 elm"]
  tab.click(card("B"))
  expect tab.texts(css(".text li"))
    == ["1 oak", "2 the [illegible] frost gap", "3 [lac.] gap", "4 … gap"]
  expect tab.texts(css(".readings-table tbody tr"))[1]
    == "2 0 fits a the long frost gap the [illegible] frost a the long frost gap the [illegible] frost"
  tab.click("Move")
  expect tab.texts(css(".place")).map(place => place.cut_last(' ').1 else "") == ["±0"; 6]
}

test "a mark of damage is never offered as what a lost copy read" {
  table = "Passage,A,B,C,D,E,F\n1,oak,ash,the l[—]g,[ Lacuna ],...,[two words missing]"
  tab = open_project()
  expect paste_table(tab, table) == ["6 manuscripts (A, B, C, D, E, F), 1 passage and 4 gaps."]
  expect figures(tab) == ["1", "1", "0 of 1"]
  tab.click(card("Ω"))
  expect tab.texts(css(".text li")) == ["1 Uncertain: equally good a oak b ash"]
}

test "words that only look like damage are compared" {
  table = """
    Passage,A,B,C
    1,lacuna,lacuna,the missing [ring]
    2,[lace],[lace],om.
    3,and so...,and so...,[and] so
    """
  tab = open_project()
  expect paste_table(tab, table) == ["3 manuscripts (A, B, C), 3 passages and 0 gaps."]
  expect figures(tab) == ["3", "3", "0 of 3"]
}

test "the dialog gives the rule for gaps, and says what becomes of any other mark" {
  tab = open_project()
  tab.click("Use your own table")
  for words in [
    "only dots, ellipses, dashes (-, – or —), question marks and spaces",
    "the whole word lac, lacuna, damaged, missing or illegible",
    "Any other mark is read as a wording.",
  ] {
    expect tab.has_text(css(".gap-rule"), words)
  }
}

test "a character that can't be seen makes neither a variant nor a wording out of a gap" {
  table = """
    Passage,A,B,C,D
    1,oak,oak,\u{200b},\u{200b}
    2,אלון,אלון,[\u{200f}...],[\u{200f}...]
    3,lantern,lantern\u{200e},lan\u{ad}tern,lantern
    """
  tab = open_project()
  expect paste_table(tab, table) == ["4 manuscripts (A, B, C, D), 3 passages and 4 gaps."]
  expect figures(tab) == ["0", "0", "0 of 3"]
}

test "a joiner makes a variant in a word, and a gap by itself, even if punctuation is ignored" {
  tab = open_project()
  tab.click("Use your own table")
  tab.type(css(table_field), "Passage,A,B\n1,oak,o\u{200d}ak\n2,\u{200d},elm")
  if each(false, true) { tab.click("Ignore capitals and punctuation") }
  expect tab.texts(css(".check")) == ["2 manuscripts (A, B), 2 passages and 1 gap."]
  tab.click("Use this table")
  expect figures(tab)[0] == "1" and tab.texts(css(".tile")) == ["1", "0"]
}

test "a correction that was left open doesn't erase one made in another tab" {
  tab = open_project()
  choose(tab, "Correct the table…")
  other = open_tab("/")
  correct(other, "{small_table}\nstar,sun,sun,moon,moon")

  tab.type("Title of the work", "Birds")
  tab.press("enter")
  expect figures(other) == ["5", "4", "1 of 5"]
  expect tab.has_text(css(".check"), "changed in another tab") and tab.is_disabled("Use this table")

  tab.click("Cancel")
  correct(tab, "Birds", field: "Title of the work")
  expect other.is_visible("Birds") and figures(other) == ["5", "4", "1 of 5"]
}

test "Escape doesn't throw away corrections without asking" {
  tab = open_project()
  choose(tab, "Correct the table…")
  corrected = "{small_table}\nstar,sun,sun,moon,moon"
  tab.type(css(table_field), corrected)
  tab.press("escape")
  expect tab.is_visible("Discard what you've entered?")
  tab.click("Keep editing")
  expect tab.value(css(table_field)) == corrected
  tab.press("escape")
  tab.click("Discard")
  expect tab.count(css(table_field)) == 0 and tab.is_disabled("Undo")
}

type Entered = nothing | title | cells | turning
type Leaving = escape | reload

test "leaving the dialog by a slip asks first, just when something would be lost" {
  set_time_limit(2m)
  (is_new, entered, leaving) = (each(false, true), each(Entered.all), each(Leaving.all))
  tab = open_project()
  if is_new { tab.click("Use your own table") } else { choose(tab, "Correct the table…") }
  match entered {
    :nothing => {}
    :title => tab.type("Title of the work", "Birds")
    :cells => tab.type(css(table_field), "Passage,A")
    :turning => tab.click("My rows are manuscripts")
  }

  has_work = entered is not :nothing
  match leaving {
    :escape => {
      // A browser lets a page hold back only so many in a row.
      for _ in 0..4 { tab.press("escape") }
      expect tab.is_visible(css(table_field)) == has_work
    }
    :reload => {
      tab.reload()
      expect tab.browser_messages().has("Leave site?") == has_work
    }
  }
}

test "a comma that pushes a wording into the last manuscript's gap is pointed out" {
  tab = open_project()
  tab.click("Use your own table")
  tab.type(css(table_field), "Passage,A,B,C\n1,oak,oak,oak\n2,yes, sir,yes,")
  expect tab.texts(css(".check .warning")) == [
    "“2” has more cells than the headings do, though the last is blank. "
      + "If one of its wordings has a comma in it, that needs quotation marks.",
  ]
}

test "a separator inside any wording is pointed out, whichever cells are blank" {
  set_time_limit(2m)
  separator = each(",", ";", "|")
  tab = open_project()
  tab.click("Use your own table")
  for column in 0..3 {
    for others in [["oak", "oak"], ["oak", ""], ["", "oak"], ["", ""]] {
      for wording in ["yes sir", "yes{separator} sir", "yes{separator}"] {
        var cells = others.map(cell => "{cell}")
        cells.insert(column, wording)
        tab.type(
          css(table_field),
          "{"Passage,A,B,C\n1,".replace(",", separator)}{cells.join(separator)}",
        )
        expect tab.count(css(".check .warning, .check .danger"))
          == wording.bytes.count(it => it == separator[0])
      }
    }
  }
}

const no_labels = "The first column is for the passages' labels, so an empty one has to be deleted or given a heading."

test "a table whose first column is empty is refused" {
  tab = open_project()
  tab.click("Use your own table")
  for table in [
    ",Passage,A,B\n,1,oak,oak",
    "\tPassage\tA\tB\n\t1\toak\toak",
    "| Passage | A | B |\n|---|---|---|\n| 1 | oak | oak |",
  ] {
    tab.type(css(table_field), table)
    expect tab.texts(css(".check")) == [no_labels] and tab.is_disabled("Use this table")
  }
}

test "a table with several faults gets one refusal, and no warning" {
  tab = open_project()
  tab.click("Use your own table")
  for (table, refusal) in [
    (",Passage,A,A\n,1,oak,ash,elm", no_labels),
    (
      "Passage,A,A\n1,oak,ash,elm",
      "“1” has more cells than the headings do. A wording with a comma in it needs quotation marks.",
    ),
    ("Passage,A,A\n1,oak,ash,", "Two manuscripts are both called “A”."),
  ] {
    tab.type(css(table_field), table)
    expect tab.texts(css(".check .alert")) == [refusal] and tab.is_disabled("Use this table")
  }
}

test "a table whose rows are manuscripts is refused and warned of by its rows" {
  tab = open_project()
  tab.click("Use your own table")
  tab.click("My rows are manuscripts")
  tab.type(css(table_field), ",MS,1\n,A,oak\n,B,ash")
  expect tab.texts(css(".check .alert"))
    == ["{no_labels} If your rows are manuscripts, it needs their names instead."]
  tab.type(css(table_field), "MS,1\nA,oak,\nB,ash")
  expect tab.texts(css(".check .success")) == ["2 manuscripts (A, B), 1 passage and 0 gaps."]
  expect tab.has_text(css(".check .warning"), "“A” has more cells than the headings do")
  expect not tab.is_disabled("Use this table")
}

test "a heading alone, or labels alone, will do for the first column" {
  tab = open_project()
  said = paste_table(tab, each(",A,B\n1,oak,ash", "Passage,A,B\n,oak,ash"))
  expect said == ["2 manuscripts (A, B), 1 passage and 0 gaps."] and figures(tab)[0] == "1"
}

test "a project that was saved with an empty first column still opens, and can be corrected" {
  tab = open_project(",A,B\n,oak,ash", "Ω>A Ω>B")
  expect tab.texts(css(".card-place .name")) == ["Ω", "A", "B"] and figures(tab)[0] == "1"
  choose(tab, "Correct the table…")
  expect tab.texts(css(".check")) == [no_labels]
  tab.type(css(table_field), "Passage,A,B\n,oak,oak")
  tab.click("Use this table")
  expect saved_tree(tab) == "Ω>A Ω>B" and figures(tab)[0] == "0"
}
