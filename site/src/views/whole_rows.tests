import test_tabs { BoundingBox, BrowserTab, css, wait }
import ./fixtures { carry, open_project, select }

with test_tabs

fn borrowing(count: Int, label: Str = "Line") -> BrowserTab {
  rows = List.filled_by(count, at => "{label} {at + 1},oak,ash,ash")
  tab = open_project("Passage,A,B,C\n{rows.join("\n")}", "Ω>A Ω>B A>C B~C")
  select(tab, "C")
  tab
}

fn is_within(box: BoundingBox, frame: BoundingBox) -> Bool {
  box.y >= frame.y and box.y + box.height <= frame.y + frame.height
}

// Returns the positions of the passages that show in a list, none of which may be sliced.
fn whole_passages(tab: BrowserTab, list: Str) -> List<Int> {
  wait(1s)
  frame = tab.bounding_box(css("{list} .shown-rows"))
  var showing = List<Int>()
  for at, box in tab.bounding_boxes(css("{list} button")) {
    if not box.overlaps(frame) { continue }
    expect is_within(box, frame)
    showing.push(at)
  }

  showing
}

test "a long list of borrowed passages shows whole rows, and its last can be reached and picked" {
  set_time_limit(2m)
  tab = borrowing(40)
  tab.resize(each(1280, 390), 800)
  first = whole_passages(tab, ".certain")
  expect first.has(0) and not first.has(39)
  expect tab.texts(css(".certain .more-rows")) == ["40 in all. Scroll for more."]
  tab.scroll_by(css(".certain .shown-rows"), 0.0, 37.0)
  expect not whole_passages(tab, ".certain").has(0)
  tab.scroll_by(css(".certain .shown-rows"), 0.0, 1000.0)
  expect whole_passages(tab, ".certain").has(39)
  tab.click(css(".certain button", text: "Line 40"))
  expect tab.texts(css(".panel h2")) == ["Line 40"]
}

test "a label that's too long for a row still takes just one" {
  tab = borrowing(5, label: "The chapter in which the ferryman hears a bell beneath the ice; line")
  expect whole_passages(tab, ".certain") == [0, 1, 2]
  expect not tab.overflows_horizontally(css(".certain .shown-rows"))
}

test "the strip shows whole rows, and says that there are more only while there are" {
  set_time_limit(2m)
  count = each(60, 300)
  tab = borrowing(count)
  expect whole_passages(tab, ".tiles").size == count and tab.count(css(".tiles .more-rows")) == 0
  tab.resize(390, 800)
  expect whole_passages(tab, ".tiles").size < count
  expect tab.texts(css(".tiles .more-rows")) == ["{count} in all. Scroll for more."]
  tab.resize(1280, 800)
  expect whole_passages(tab, ".tiles").size == count and tab.count(css(".tiles .more-rows")) == 0
}

test "the passages that a drop would gain and lose fit in a short window" {
  rows = "tree,oak,oak,ash,ash\nbird,wren,rook,wren,rook\n".repeat(10)
  tab = open_project("Passage,A,B,C,D\n{rows}")
  tab.resize(1280, 600)
  carry(tab, "B", "D")
  expect tab.texts(css(".preview .more")) == ["and 2 more", "and 2 more"]
  expect is_within(tab.bounding_box(css(".preview .lost")), tab.bounding_box(css(".preview")))
}
