test "the commonest wording comes first, and a tie goes to the earlier" {
  passage = Passage("1", ["oak", "ash", "elm", "ash"])
  expect passage.wordings == ["ash", "oak", "elm"]
  expect passage.cells
    == [:wording(1, "oak"), :wording(0, "ash"), :wording(2, "elm"), :wording(0, "ash")]
  expect passage.floor() == 2
}

test "two gaps don't agree, even if the same letters are left in both" {
  mark = each(
    "",
    "?",
    "—",
    "lac.",
    "LAC",
    "[illegible]",
    "the l[...] frost",
    "the l[…] frost",
    "[a] l[. . .]",
    "[---]",
    "fro[..]",
    "-",
    "–",
    "…",
    "...",
    "[]",
    "[lacuna]",
    "[Damaged]",
    "[MISSING]",
    "[missing]-",
    "[\u{2009}]",
    "[the [ring] is missing]",
    "a] l[ong [?] frost",
  )
  passage = Passage("1", [mark, mark])
  expect not passage.agrees(0, 1)
  expect passage.wordings.is_empty() and passage.floor() == 0
}

test "an omission, or a word that only looks like a mark, is a reading" {
  word = each("om.", "missing", "lace", "why?", "[and]", "and so...", "[...and")
  expect Passage("1", [word, word]).agrees(0, 1)
}

test "a mark that the rule doesn't give is a reading" {
  word = each("lacuna", "....", ". . .", "[lacunae]", "(illegible)", "[a] missing [b]", "[missing")
  expect Passage("1", [word, word]).agrees(0, 1)
}

expect [letter(0), letter(25), letter(26)] == ["a", "z", "a2"]
