// One tab begins something, another saves a change, and then the first carries on.
import test_tabs { BrowserTab, css, open_tab }
import ./views/fixtures {
  choose, correct, open_project, saved_project, saved_tree, select, small_table,
}

with test_tabs

type Begun = correction | move | undo
type Meanwhile = new_passage | new_manuscript | new_title | new_lost_copy | other_project

fn add_lost_copy(tab: BrowserTab, source: Str) {
  select(tab, source)
  tab.click("Add a lost copy below")
}

fn begin(tab: BrowserTab, begun: Begun) {
  match begun {
    :correction => {
      choose(tab, "Correct the table…")
      tab.type("Title of the work", "Mine")
    }
    :move => {
      select(tab, "α")
      tab.click("Move")
    }
    :undo => add_lost_copy(tab, "A")
  }
}

fn carry_on(tab: BrowserTab, begun: Begun) {
  match begun {
    :correction => tab.press_in("Title of the work", "enter")
    :move => tab.click(tab.texts(css(".place"))[0])
    :undo => tab.press("ctrl+z")
  }
}

test "an open menu of second sources follows another tab, and so can't close a loop" {
  tab = open_project()
  select(tab, "A")
  tab.click("Add a second source")
  expect tab.texts(css(".offer")).any(it => it.starts_with("C "))
  other = open_tab("/")
  select(other, "C")
  other.click("Add a second source")
  other.click("A −1")
  expect not tab.texts(css(".offer")).any(it => it.starts_with("C "))
  tab.click("D ±0")
  expect saved_tree(other).ends_with(" A~C D~A")
}

test "nothing that was begun in one tab takes back what another has saved since" {
  set_time_limit(2m)
  (begun, meanwhile) = (each(Begun.all), each(Meanwhile.all))
  tab = open_project()
  begin(tab, begun)
  other = open_tab("/")
  match meanwhile {
    :new_passage => correct(other, "{small_table}\nstar,sun")
    :new_manuscript => correct(other, small_table.replace(",D", ",D,E"))
    :new_title => correct(other, "Theirs", field: "Title of the work")
    :new_lost_copy => add_lost_copy(other, "D")
    :other_project => choose(other, "Open the sample")
  }

  theirs = saved_project(other)
  carry_on(tab, begun)
  now = saved_project(tab)

  // A change to the tree alone doesn't stand in a correction's way.
  is_corrected = begun is :correction and meanwhile is :new_lost_copy
  expect now.table == theirs.table and now.title == if is_corrected { "Mine" } else { theirs.title }
  expect theirs.stemma.links.all(link => now.stemma.has(link.book))
  expect (now.stemma == theirs.stemma) == (begun is not :move)
}
