// The table of readings. Nothing can change one once it's made, since it has no method that edits.

// A gap keeps what the table said, such as "the l[…] frost", to show but never to compare.
pub type Cell = wording(Size) | gap(Text)

pub fn Cell.reading(self) -> Size? {
  if self is :wording(number) { number } else { none }
}

const gap_marks: List<Text> = [
  "", "?", "-", "–", "—", "lac", "lac.", "[lacuna]", "[damaged]", "[missing]", "[illegible]",
]

// An omission, written "om.", isn't a gap: the scribe left the words out, and a copy can inherit
// that.
pub fn is_gap(text: Str) -> Bool { gap_marks.has(text.lower_ascii()) or has_hole(text) }

// Editors mark lost letters by brackets with only dots, dashes or spaces in them, as in [. . .].
fn has_hole(text: Str) -> Bool {
  for after_bracket in text.split('[').list()[1..] {
    (inside, some(_)) = after_bracket.cut(']') else continue
    if inside.replace("…", "").bytes.all(byte => byte is '.' | '-' | '?' | ' ') { return true }
  }

  false
}

// There's a cell for each manuscript. The commonest wording comes first.
pub type Passage {
  pub readonly label: Text,
  pub readonly wordings: List<Text>,
  pub readonly cells: List<Cell>,
}
  claim every cell in @cells {
    cell is not :wording(_) or (cell.reading() else 0) < @wordings.size
  }

pub fn Passage.new(label: Str, texts: [Text]) -> Passage {
  claim result.cells.size == texts.size
  claim every at, text in texts {
    match result.cells[at] {
      :wording(number) => result.wordings[number] == text and not is_gap(text)
      :gap(kept) => kept == text and is_gap(text)
    }
  }

  // Two manuscripts agree just when both survive here and have the same words.
  claim every a in 0..texts.size {
    every b in 0..texts.size {
      result.agrees(a, b) == (texts[a] == texts[b] and not is_gap(texts[a]))
    }
  }

  wordings = commonest_first(texts.filter(text => not is_gap(text)))
  cells = texts.map(text => if wordings.find(text) is some(at) {
    Cell.wording(at)
  } else {
    Cell.gap(text)
  })

  Passage { label, wordings, cells }
}

fn commonest_first(texts: [Text]) -> List<Text> {
  claim every text in texts { result.has(text) }
  claim every text in result { texts.has(text) }

  var distinct = List<Text>()
  for text in texts {
    if not distinct.has(text) { distinct.push(text) }
  }

  distinct.sorted_by(text => -texts.count(other => other == text))
}

pub fn Passage.agrees(self, a: Size, b: Size) -> Bool {
  require a < @cells.size and b < @cells.size

  @cells[a] is :wording(_) and @cells[a] == @cells[b]
}

// Every wording but one has to arise somewhere, so no tree needs fewer changes than this.
pub fn Passage.floor(self) -> Int { max(@wordings.size - 1, 0) }

// Editors label a passage's wordings a, b, c…
pub fn letter(wording: Size) -> Text {
  first = Char(u8('a') + u8(wording % 26))
  if wording < 26 { "{first}" } else { "{first}{wording / 26 + 1}" }
}

pub data Collation { manuscripts: List<Text>, passages: List<Passage> }
  where passages.all(passage => passage.cells.size == manuscripts.size)

// The manuscripts that have a wording.
pub fn Collation.witnesses_of(self, passage: Size, wording: Size) -> List<Text> {
  var names = List<Text>()
  for column, cell in @passages[passage].cells {
    if cell.reading() == wording { names.push(@manuscripts[column]) }
  }

  names
}
