// No claim covers what's drawn. So these open drawn traditions in the page, and compare what it
// shows with what the proved rules give.
import random
import test_tabs { BrowserTab, css }
import ../rules/collation { letter }
import ../rules/evidence { Evidence, weigh }
import ../rules/helpers { Mark, MixedTradition, Tradition, tree, written }
import ../rules/stemma { Move, Stemma }
import ./fixtures {
  card, choose, figures, labels, notes, open_project, saved_project, saved_tree, select,
}

with test_tabs

// A page takes seconds to try, so a few seeds stand in for hundreds of generated values.
fn drawn(seed: Int) -> Tradition {
  var rng = random.new(seed)
  var tradition = Tradition { moves: [(0, 0); 5], passages: [[:gap; 5]; 6] }
  for edit move in tradition.moves { move = (u8(rng.below(256)), u8(rng.below(256))) }

  // The last passage survives nowhere.
  for passage in 0..5 {
    for edit mark in tradition.passages[passage] { mark = Mark.all[rng.below(4)] }
  }

  tradition
}

fn expect_totals(tab: BrowserTab, evidence: Evidence) {
  expect figures(tab)
    == ["{evidence.changes()}", "{evidence.floor()}", "{evidence.resisting().size} of 6"]
  expect tab.texts(css(".tile")) == evidence.explanations.map(it => "{it.changes}")
}

fn expect_ranges(tab: BrowserTab, evidence: Evidence) {
  for at in 1..evidence.tree.books.size {
    span = evidence.changes_by(at)
    range = if span.least < span.most { "{span.least}–{span.most}" } else { "{span.most}" }
    is_blank = range == "0" and evidence.tree.seconds[at] is none
    expect labels(tab, evidence.tree.books[at].name()) == [if is_blank { "" } else { range }]
  }
}

fn inference(evidence: Evidence, passage: Size, book: Size) -> Text {
  wordings = evidence.knowledge(passage, book).wordings()
  texts = wordings.map(it => "{letter(it)} {evidence.collation.passages[passage].wordings[it]}")
  match texts {
    [] => "Nothing survives to go by"
    [only] => only
    else => "Uncertain: equally good {texts.join(" ")}"
  }
}

fn expect_traced(tab: BrowserTab, evidence: Evidence, passage: Size) {
  var inferences = List<Text>()
  for at in evidence.tree.as_drawn {
    book = evidence.tree.books[at]
    (name, known) = (book.name(), evidence.knowledge(passage, at))
    headline = match known {
      :survives(only, _) | :lost([only]) => evidence.collation.passages[passage].wordings[only]
      :damaged(..) => "gap"
      :lost([]) => "unknown"
      :lost(_) => "uncertain"
    }

    expect notes(tab, name)[0] == headline
    if known is :lost(_) { inferences.push("{name} {inference(evidence, passage, at)}") }
    if known is :damaged(..) {
      inferences.push("{name} (gap) {inference(evidence, passage, at)}")
    }

    (label, change) = (labels(tab, name)[0], evidence.explanations[passage].change_at(at))
    expect label.is_empty() == (change is :absent) and label.ends_with("?") == (change is :possible)
  }

  expect tab.texts(css(".inferences > div")) == inferences
  for at in evidence.tree.borrowers() {
    line = ".second-link[data-book='{evidence.tree.books[at].name()}']"
    mark = match evidence.borrowed(passage, at) {
      :yes => "borrowed"
      :uncertain => "uncertain"
      :no => "unused"
    }

    expect tab.count(css("{line}.{mark}")) == 1
  }
}

test "the page shows the figures, ranges and ties that the rules give" {
  set_time_limit(2m)
  tradition = drawn(each(0..10))
  expect_shown(tradition, tradition.stemma())
}

test "it shows them with second sources too, along with what's borrowed" {
  set_time_limit(2m)
  seed = each(0..6)
  mixed = MixedTradition { plain: drawn(seed), seconds: [(u8(seed), u8(seed + 2)); 4] }
  expect_shown(mixed.plain, mixed.stemma())
}

fn expect_shown(tradition: Tradition, stemma: Stemma) {
  evidence = weigh(tradition.collation(), stemma)
  tab = open_project(tradition.table_text(), written(stemma))
  expect_totals(tab, evidence)
  expect_ranges(tab, evidence)
  for passage in 0..6 {
    tab.click(css("#tile-{passage}"))
    expect_traced(tab, evidence, passage)
  }
}

test "a tie of three is shown in full" {
  tab = open_project("Passage,A,B,C,D\n1,oak,ash,elm,?", "Ω>A Ω>B Ω>C Ω>D")
  tab.click("1: 2 changes")
  expect notes(tab, "Ω") == ["uncertain", "a, b or c"]
  expect notes(tab, "D") == ["gap", "inferred: a, b or c"]
  expect labels(tab, "A B C D") == ["change?", "change?", "change?", ""]
  tab.click(card("Ω"))
  expect tab.texts(css(".text li")) == ["1 Uncertain: equally good a oak b ash c elm"]
}

type Edit = move | add_above | add_below | remove | take_apart

test "edits to the tree are counted and can be undone, and never touch the table" {
  set_time_limit(2m)
  seed = each(0..6)
  tradition = drawn(seed)
  var rng = random.new(seed)
  var edits: List<Edit> = [:move, :move, :add_above, :add_below, :remove, :remove, :take_apart]
  rng.shuffle(edit edits)

  (table, passages) = (tradition.table_text(), tradition.collation())
  var stemma = tradition.stemma(), past = List<Text>()
  tab = open_project(table, written(stemma))
  for step in edits {
    before = written(stemma)
    take_step(tab, edit stemma, step, rng.below(1000))
    if written(stemma) != before { past.push(before) }
    expect saved_tree(tab) == written(stemma)
    expect saved_project(tab).table.text == table
    expect_totals(tab, weigh(passages, stemma))
  }

  for earlier in reverse past {
    tab.click("Undo")
    expect saved_tree(tab) == earlier
  }

  expect tab.is_disabled("Undo")
  for _ in past { tab.press("ctrl+shift+z") }
  expect saved_tree(tab) == written(stemma)
}

// Makes the edit both in the page and in `stemma`. `pick` chooses the book and the place.
fn take_step(tab: BrowserTab, edit stemma: Stemma, step: Edit, pick: Int) {
  book = copy stemma.links[pick % stemma.links.size].book
  select(tab, book.name())
  match step {
    :move => {
      places = stemma.places_for(book)
      if places.is_empty() { return }
      place = places[pick / stemma.links.size % places.size]
      words = if place is :under(_) { "Copied from" } else { "Shares a new lost source with" }
      tab.click("Move")
      item =
        tab.texts(css(".place")).first_where(it => it.starts_with("{words} {place.book().name()} "))
      tab.click(item else panic("every place is in the menu"))
      stemma = stemma.after(Move { book, place })
    }
    :add_above => {
      tab.click("Add a lost copy above")
      stemma.insert_above(stemma.next_lost(), book)
    }
    :add_below => {
      tab.click("Add a lost copy below")
      stemma.add(stemma.next_lost(), book)
    }
    :remove => {
      expect tab.is_visible("Remove") == (book is :lost(_))
      if book is not :lost(_) { return }
      tab.click("Remove")
      stemma.remove(book)
    }
    :take_apart => {
      choose(tab, "Take the tree apart")
      stemma = tree("Ω>A Ω>B Ω>C Ω>D Ω>E")
    }
  }
}
