import test_tabs { css }
import ./fixtures { card, figures, labels, notes, open_project }

with test_tabs

test "the tree shows each scribe's changes, each book's gaps, and what's uncertain" {
  tab = open_project()
  expect figures(tab) == ["4", "3", "1 of 4"]
  expect labels(tab, "α A B β C D") == ["0–1", "0–1", "1–2", "0–1", "0–1", "0–1"]
  expect notes(tab, "A") == ["1 gap"] and notes(tab, "D") == ["2 gaps"]
  expect notes(tab, "Ω") == ["lost, 3 uncertain"] and notes(tab, "α") == ["lost, 2 uncertain"]
}

test "a branch runs from the source's card to the copy's" {
  tab = open_project(links: "Ω>α α>A α>B Ω>C C>D")
  expect tab.attribute(card("α"), "transform") == "translate(306 170)"
  expect tab.attribute(card("A"), "transform") == "translate(232 316)"
  expect tab.attribute(css(".branch[data-book='A'] .line"), "d")
    == "M 306 236 C 306 280 232 236 232 280 L 232 316"
}

test "long shelfmarks can still be told apart" {
  tab = open_project(
    "Passage,Paris.BnF.lat.1234,Paris.BnF.lat.5678\n1,a,b",
    "Ω>Paris.BnF.lat.1234 Ω>Paris.BnF.lat.5678",
  )
  expect tab.texts(css(".card-place .name")) == ["Ω", "Paris…t.1234", "Paris…t.5678"]
}
