// One tab begins something, another saves a change, and then the first carries on.
import json
import test_tabs { BrowserTab, css, open_tab }
import ./rules/helpers { written }
import ./rules/project { Project }
import ./views/fixtures { card, choose, open_project, small_table }

with test_tabs

type Begun = correction | move | undo
type Meanwhile = new_passage | new_manuscript | new_title | new_lost_copy | other_project

fn saved(tab: BrowserTab) -> Project {
  json.try_decode<Project>(tab.stored(:local, "project") else "") else panic("it's saved")
}

fn correct(tab: BrowserTab, field: Str, text: Str) {
  choose(tab, "Correct the table…")
  tab.type(field, text)
  tab.click("Use this table")
}

fn add_lost_copy(tab: BrowserTab, source: Str) {
  tab.press_in(card(source), "enter")
  tab.click("Add a lost copy below")
}

fn begin(tab: BrowserTab, begun: Begun) {
  match begun {
    :correction => {
      choose(tab, "Correct the table…")
      tab.type("Title of the work", "Mine")
    }
    :move => {
      tab.press_in(card("α"), "enter")
      tab.click("Move")
    }
    :undo => add_lost_copy(tab, "A")
  }
}

fn carry_on(tab: BrowserTab, begun: Begun) {
  match begun {
    :correction => tab.press_in("Title of the work", "enter")
    :move => tab.click(tab.texts(css(".place"))[0])
    :undo => tab.press("ctrl+z")
  }
}

test "an open menu of second sources follows another tab, and so can't close a loop" {
  tab = open_project()
  tab.press_in(card("A"), "enter")
  tab.click("Add a second source")
  expect tab.texts(css(".offer")).any(it => it.starts_with("C "))
  other = open_tab("/")
  other.press_in(card("C"), "enter")
  other.click("Add a second source")
  other.click("A −1")
  expect not tab.texts(css(".offer")).any(it => it.starts_with("C "))
  tab.click("D ±0")
  expect written(saved(other).stemma).ends_with(" A~C D~A")
}

test "nothing that was begun in one tab takes back what another has saved since" {
  set_time_limit(2m)
  (begun, meanwhile) = (each(Begun.all), each(Meanwhile.all))
  tab = open_project()
  begin(tab, begun)
  other = open_tab("/")
  match meanwhile {
    :new_passage => correct(other, css("#table-text"), "{small_table}\nstar,sun")
    :new_manuscript => correct(other, css("#table-text"), small_table.replace(",D", ",D,E"))
    :new_title => correct(other, "Title of the work", "Theirs")
    :new_lost_copy => add_lost_copy(other, "D")
    :other_project => choose(other, "Open the sample")
  }

  theirs = saved(other)
  carry_on(tab, begun)
  now = saved(tab)

  // A change to the tree alone doesn't stand in a correction's way.
  is_corrected = begun is :correction and meanwhile is :new_lost_copy
  expect now.table == theirs.table and now.title == if is_corrected { "Mine" } else { theirs.title }
  expect theirs.stemma.links.all(link => now.stemma.has(link.book))
  expect (now.stemma == theirs.stemma) == (begun is not :move)
}
