test "the commonest wording comes first, and a tie goes to the earlier" {
  passage = Passage("1", ["oak", "ash", "elm", "ash"])
  expect passage.wordings == ["ash", "oak", "elm"]
  expect passage.cells
    == [:wording(1, "oak"), :wording(0, "ash"), :wording(2, "elm"), :wording(0, "ash")]
  expect passage.floor() == 2
}

test "two gaps don't agree, even if the same letters are left in both" {
  mark = each(
    "",
    "?",
    "—",
    "lac.",
    "LAC",
    "[illegible]",
    "the l[...] frost",
    "the l[…] frost",
    "[a] l[. . .]",
    "[---]",
    "fro[..]",
    "-",
    "–",
    "…",
    "...",
    "[]",
    "[lacuna]",
    "[Damaged]",
    "[MISSING]",
    "[missing]-",
    "[\u{2009}]",
    "[the [ring] is missing]",
    "a] l[ong [?] frost",
  )
  passage = Passage("1", [mark, mark])
  expect not passage.agrees(0, 1)
  expect passage.wordings.is_empty() and passage.floor() == 0
}

test "an omission, or a word that only looks like a mark, is a reading" {
  word = each("om.", "missing", "lace", "why?", "[and]", "and so...", "[...and")
  expect Passage("1", [word, word]).agrees(0, 1)
}

test "a mark that the rule doesn't give is a reading" {
  word = each("lacuna", "....", ". . .", "[lacunae]", "(illegible)", "[a] missing [b]", "[missing")
  expect Passage("1", [word, word]).agrees(0, 1)
}

expect [letter(0), letter(25), letter(26)] == ["a", "z", "a2"]

test "a wording with several forms goes by its commonest, and each cell keeps its own" {
  passage = Passage("1", ["oak", "Ash", "ash!", "ash!", "oak"]).loosened()
  expect passage.wordings == ["ash!", "oak"] and passage.floor() == 1
  expect passage.cells[..3] == [:wording(1, "oak"), :wording(0, "Ash"), :wording(0, "ash!")]
}

test "a tie between forms, or between wordings, goes to the earliest manuscript" {
  expect Passage("1", ["of orford,", "of Orford"]).loosened().wordings == ["of orford,"]
  expect Passage("1", ["Ash", "oak", "oak", "oak", "ash", "ash"]).loosened().wordings
    == ["ash", "oak"]
}

test "a gap stays a gap, though it has the same letters as a wording" {
  (gap, word) = each(("the l[…]g", "the lg"), ("lac.", "lac!"), ("[missing]", "missing"))
  passage = Passage("1", [gap, gap, word]).loosened()
  expect passage.cells == [:gap(gap), :gap(gap), :wording(0, word)] and passage.wordings == [word]
}

// `word` is what's left of a form without its capitals and punctuation. A gap has none.
table Form | text: Str  | word: Str {
  oak      | "oak"      | "oak"
  capital  | "Oak"      | "oak"
  stopped  | "oak."     | "oak"
  ash      | "ash"      | "ash"
  quoted   | "“ASH!”"   | "ash"
  divided  | "a sh"     | "a sh"
  dashed   | "a — sh"   | "a sh"
  damaged  | "oak[...]" | ""
  queried  | "?"        | ""
  dagger   | "†"        | ""
  cry      | "!"        | ""
}

test "wordings and their names agree with counting the forms one by one" (forms: List<Form>) {
  passage = Passage("1", forms.map(form => Text(form.text))).loosened()
  expect passage.cells.map(cell => cell.text()) == forms.map(form => Text(form.text))
  for at, form in forms {
    if form.word == "" {
      expect passage.cells[at] is :gap(_)
      continue
    }

    alike = forms.filter(other => other.word == form.word)
    commonest = alike.first_where(
      it => alike.all(other => alike.count(x => x == it) >= alike.count(x => x == other))
    )
    expect passage.cells[at].reading().map(number => passage.wordings[number]) == commonest?.text
    for earlier, other in forms[..at] {
      expect passage.agrees(at, earlier) == (other.word == form.word)
    }
  }
}
