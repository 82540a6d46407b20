test "capitals of any alphabet make no difference" {
  (one, other) = each(
    ("ΛΌΓΟΣ", "λόγος"),
    ("λόγοσ", "λόγος"),
    ("Þorn", "þorn"),
    ("СЛОВО", "слово"),
    ("Բան", "բան"),
    ("İlk", "ilk"),
    ("GROẞ", "groß"),
    ("J\u{30c}", "\u{1f0}"),
    ("⹒ so", "⁊ so"),
  )
  expect plain_words(one) == plain_words(other)
}

test "nor does punctuation, or the spaces that it leaves" {
  (one, other) = each(
    ("“Come,” he said", "come he said"),
    ("to-day", "today"),
    ("bell — book", "bell book"),
    ("(and) so", "and so"),
    ("« ¿so? »", "so"),
    ("¶ so_ · § *", "so"),
    ("「言」。", "言"),
    ("om.", "om"),
    ("!", "??"),
  )
  expect plain_words(one) == plain_words(other)
}

test "spelling, accents, word division, symbols and the signs for “and” still count" {
  (one, other) = each(
    ("to day", "today"),
    ("café", "cafe"),
    ("froste", "frost"),
    ("bell & book", "bell book"),
    ("bell ⁊ book", "bell book"),
    ("bell ⁊ book", "bell & book"),
    ("bell—book", "bell book"),
    ("ſo", "so"),
    ("groß", "GROSS"),
    ("τῷ", "τῶι"),
    ("+ amen", "amen"),
    ("1°", "1"),
  )
  expect plain_words(one) != plain_words(other)
}
