// Names that run from right to left. test/right_to_left.mjs reads the whole screen with them.
import test_tabs { BrowserTab, css }
import ./views/fixtures { card, open_project }

with test_tabs

fn drop(tab: BrowserTab, book: Str, on: Str) {
  tab.hover(card(book))
  tab.pointer_down()
  tab.hover(card(on))
  tab.pointer_up()
}

// The foot of the panel, if the move, the totals and the difference run from left to right.
fn last_move(tab: BrowserTab) -> Text {
  (move, totals) = (tab.bounding_box(css(".last-move p > b")), tab.bounding_box(css(".totals")))
  difference = tab.bounding_box(css(".totals .difference"))
  expect move.x + move.width <= totals.x and totals.x + totals.width / 2.0 < difference.x
  tab.texts(css(".last-move p"))[0].replace("\u{2068}", "").replace("\u{2069}", "")
}

test "a move onto a Hebrew or Arabic name shows its counts in order" {
  name = each("\u{5d0}", "\u{623}")
  tab = open_project(
    "Passage,{name},A,B,D{"\n1,oak,ash,oak,ash".repeat(3)}",
    "Ω>{name} Ω>A Ω>B Ω>D",
  )
  drop(tab, "B", name)
  expect last_move(tab) == "B copied from {name} 6 → 3 −3"
  drop(tab, "A", name)
  expect last_move(tab) == "A copied from {name} 3 → 6 +3"
}
