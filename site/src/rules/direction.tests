test "a name that runs from left to right gains nothing" {
  name = each("A", "Ω (lost)", "Paris, BnF, lat. 1", "𝔓46", "葛")
  expect set_apart(name) == name
}

test "a letter of any script that runs from right to left is set apart" {
  // Hebrew, Arabic, Syriac, Samaritan, a form of aleph, one of lam, Phoenician and Adlam.
  letter = each(
    "\u{5d0}",
    "\u{623}",
    "\u{710}",
    "\u{800}",
    "\u{fb2e}",
    "\u{fedd}",
    "\u{10900}",
    "\u{1e900}",
  )
  expect set_apart("MS {letter}") == "\u{2066}MS {letter}\u{2069}"
}

test "a name's own marks of direction can't reach past it" {
  expect set_apart("A\u{202e}") == "\u{2066}A\u{202e}\u{2069}"
  expect set_apart("\u{2069}A\u{2067}") == "\u{2066}A\u{2069}"
}

test "wherever a list of names is cut, none is left open" {
  short = truncated(
    ["\u{5d0}\u{5d1}", "A", "\u{623}\u{628}"].map(name => set_apart(name)).join(", "),
    each(0..12),
  )
  expect short.chars.list().count(it => it == opening)
    == short.chars.list().count(it => it == closing)
}
