// The table of readings. Nothing can change one once it's made, since it has no method that edits.
import unicode
import ./plain_words { plain_words }
import ./spacing { is_nothing, visible }

// A cell keeps what the table said. A gap's text, such as "the l[…] frost", is never compared.
pub type Cell = wording(Size, form: Text) | gap(Text)

pub fn Cell.reading(self) -> Size? {
  if self is :wording(number, _) { number } else { none }
}

pub fn Cell.text(self) -> Text {
  match self {
    :wording(_, text) | :gap(text) => text
  }
}

// These are gaps only as a whole cell.
const gap_marks: List<Text> = ["", "?", "-", "–", "—", "…", "...", "lac", "lac."]

// These are gaps only in brackets, since a text may have such words of its own.
const damage_words: List<Text> = ["lac", "lacuna", "damaged", "missing", "illegible"]

// An omission, written "om.", isn't a gap: the scribe left the words out, and a copy can inherit
// that.
pub fn is_gap(text: Str) -> Bool {
  lower = visible(text).lower_ascii()
  gap_marks.has(lower) or bracketed(lower).any(inside => is_hole(inside) or names_damage(inside))
}

// What each pair of square brackets holds, along with any pairs inside it.
fn bracketed(text: Str) -> List<Str> {
  var starts = List<Size>(), insides = List<Str>()
  for at, byte in text.bytes {
    if byte == '[' { starts.push(at + 1) }
    if byte == ']' and starts.pop() is some(start) { insides.push(text[start..at]) }
  }

  insides
}

// Editors mark lost letters by brackets with no letters in them, as in [. . .] or [– – –].
fn is_hole(inside: Str) -> Bool {
  inside.chars.all(char => char is '.' | '…' | '-' | '–' | '—' | '?' or char.is_space())
}

fn names_damage(inside: Str) -> Bool {
  words = unicode.split_where(inside, char => not unicode.is_word_char(char))
  words.any(word => damage_words.has(word))
}

// There's a cell for each manuscript, which has that manuscript's own *form* of a wording. Once
// capitals and punctuation are ignored, "Oak" and "oak." are two forms of one wording.
pub type Passage {
  pub readonly label: Text,
  // Each wording once, in its commonest form. The commonest wording comes first.
  pub readonly wordings: List<Text>,
  pub readonly cells: List<Cell>,
}
  claim every cell in @cells {
    cell is not :wording(..) or (cell.reading() else 0) < @wordings.size
  }
  // The wordings are just those that survive, once each.
  claim every number in 0..@wordings.size { @cells.has(:wording(number, @wordings[number])) }
  claim @wordings.all_distinct(text => text)

pub fn Passage.new(label: Str, texts: [Text]) -> Passage {
  claim result.label == label and result.cells.size == texts.size
  claim every at, text in texts {
    match result.cells[at] {
      :wording(number, form) =>
        result.wordings[number] == text and form == text and not is_gap(text)
      :gap(kept) => kept == text and is_gap(text)
    }
  }

  // Two manuscripts agree just when both survive here and have the same words.
  claim every a in 0..texts.size {
    every b in 0..texts.size {
      result.agrees(a, b) == (texts[a] == texts[b] and not is_gap(texts[a]))
    }
  }

  wordings = commonest_first(texts.filter(text => not is_gap(text)))
  cells = texts.map(text => if wordings.find(text) is some(at) {
    Cell.wording(at, text)
  } else {
    Cell.gap(text)
  })

  Passage { label, wordings, cells }
}

fn commonest_first(texts: [Text]) -> List<Text> {
  claim every text in texts { result.has(text) }
  claim every text in result { texts.has(text) }
  claim result.all_distinct(text => text)

  var distinct = List<Text>()
  for text in texts {
    if not distinct.has(text) { distinct.push(text) }
  }

  distinct.sorted_by(text => -texts.count(other => other == text))
}

// The same cells, with one wording for all the forms that differ only in capitals and punctuation.
// A cell that's all punctuation, such as "??" or "†", has no words left to compare, so it's a gap.
fn Passage.loosened(self) -> Passage {
  claim result.label == @label and result.cells.size == @cells.size

  // No reading is altered, no gap is filled, and only that one kind is made.
  claim every at, cell in @cells {
    result.cells[at].text() == cell.text()
      and (result.cells[at] is :wording(..))
        == (cell is :wording(number, _) and not is_nothing(plain_words(@wordings[number])))
  }

  claim every a, one in @cells {
    every b, other in @cells {
      result.agrees(a, b)
        == (one is :wording(first, _)
          and other is :wording(second, _)
          and plain_words(@wordings[first]) == plain_words(@wordings[second])
          and not is_nothing(plain_words(@wordings[first])))
    }
  }

  // No two manuscripts agree, and none needs a change, on the strength of no words at all.
  claim every wording in result.wordings { plain_words(wording) != "" }
  claim result.merges(self)

  // The commonest form comes first, so that's the one that gives a wording its name.
  plain = @wordings.map(form => plain_words(form))
  names = plain.map(words => @wordings[plain.find(words) else panic("it's in the list")])
  named: List<Text> = @cells.filter_map(cell => {
    number = try cell.reading()
    if is_nothing(plain[number]) { none } else { names[number] }
  })

  wordings = commonest_first(named)
  cells = @cells.map(cell => match cell {
    :wording(number, form) if not is_nothing(plain[number]) =>
      Cell.wording(wordings.find(names[number]) else panic("it survives"), form)
    else => Cell.gap(cell.text())
  })

  Passage { label: @label, wordings, cells }
}

// It has all the gaps that the other passage has, and keeps together the manuscripts that agree
// there.
pub spec fn Passage.merges(self, other: Passage) -> Bool {
  @cells.size == other.cells.size and every a, one in other.cells {
    (one.reading() is not none or @cells[a].reading() is none) and every b, two in other.cells {
      if one.reading() == two.reading() { @cells[a].reading() == @cells[b].reading() }
    }
  }
}

// Every form that any of its manuscripts has, starting with those in `wordings`.
pub fn Passage.all_forms(self) -> List<Text> {
  var forms = copy @wordings
  for cell in @cells {
    if cell is :wording(_, form) and not forms.has(form) { forms.push(form) }
  }

  forms
}

pub fn Passage.agrees(self, a: Size, b: Size) -> Bool {
  require a < @cells.size and b < @cells.size

  @cells[a] is :wording(..) and @cells[a].reading() == @cells[b].reading()
}

// Every wording but one has to arise somewhere, so no tree needs fewer changes than this.
pub fn Passage.floor(self) -> Int { max(@wordings.size - 1, 0) }

// How many wordings the counting has to choose among. It gives one to every book, so a passage that
// survives nowhere gets a stand-in, which needs no change and is never shown.
pub fn Passage.choices(self) -> Size { max(@wordings.size, 1) }

// Editors label a passage's wordings a, b, c…
pub fn letter(wording: Size) -> Text {
  first = Char(u8('a') + u8(wording % 26))
  if wording < 26 { "{first}" } else { "{first}{wording / 26 + 1}" }
}

pub data Collation { manuscripts: List<Text>, passages: List<Passage> }
  where passages.all(passage => passage.cells.size == manuscripts.size)
    and are_all_different(manuscripts)

// A book finds its readings by its name, so no two manuscripts may share one.
fn are_all_different(names: [Text]) -> Bool {
  claim result == names.all_distinct(name => name)

  for at, name in names {
    if names[..at].has(name) { return false }
  }

  true
}

// The same table, read with no regard to capitals and punctuation.
pub fn Collation.loosened(self) -> Collation {
  claim result.manuscripts == @manuscripts and result.passages.size == @passages.size
  claim every at, passage in @passages {
    result.passages[at] == passage.loosened() and result.passages[at].merges(passage)
  }

  Collation { manuscripts: @manuscripts, passages: @passages.map(passage => passage.loosened()) }
}

// The manuscripts that have a wording.
pub fn Collation.witnesses_of(self, passage: Size, wording: Size) -> List<Text> {
  require passage < @passages.size
  claim every column, name in @manuscripts {
    result.has(name) == (@passages[passage].cells[column].reading() == wording)
  }

  claim every name in result { @manuscripts.has(name) }

  var names = List<Text>()
  for column, cell in @passages[passage].cells {
    if cell.reading() == wording { names.push(@manuscripts[column]) }
  }

  names
}
