// Cells are made from pieces here, so what's damaged is known without reading their text.
import unicode
import ./clues { find_clues }
import ./collation { Collation, Passage, is_gap }
import ./evidence { weigh }
import ./forecast { forecast_moves }
import ./helpers { MixedTradition, Tradition }
import ./report { report }
import ./table_text

table Word  | spelling: Str | tells_of_damage: Bool {
  lac       | "lac"         | true
  lacuna    | "lacuna"      | true
  damaged   | "damaged"     | true
  missing   | "missing"     | true
  illegible | "illegible"   | true
  ring      | "ring"        | false
  lace      | "lace"        | false
  lilac     | "lilac"       | false
  lacunae   | "lacunae"     | false
  undamaged | "undamaged"   | false
  accented  | "lacé"        | false
  number    | "3"           | false
}

table Sign   | spelling: Str | fills_a_hole: Bool {
  dot        | "."           | true
  ellipsis   | "…"           | true
  hyphen     | "-"           | true
  en_dash    | "–"           | true
  em_dash    | "—"           | true
  question   | "?"           | true
  space      | " "           | true
  thin_space | "\u{2009}"    | true
  colon      | ":"           | false
  star       | "*"           | false
  quote      | "“"           | false
}

type Capitals = lower | upper | first
type Piece = word(Word, Capitals) | sign(Sign) | brackets(List<Piece>)

fn spelled(pieces: [Piece]) -> Text {
  var text = ""
  for at, piece in pieces {
    if at > 0 and piece is :word(..) and pieces[at - 1] is :word(..) { text.add(" ") }
    text.add(match piece {
      :word(word, :lower) => word.spelling
      :word(word, :upper) => word.spelling.upper_ascii()
      :word(word, :first) => word.spelling[..1].upper_ascii() + word.spelling[1..]
      :sign(sign) => sign.spelling
      :brackets(inside) => "[{spelled(inside)}]"
    })
  }

  text
}

fn shows_damage(piece: Piece, is_bracketed: Bool) -> Bool {
  match piece {
    :word(word, _) => is_bracketed and word.tells_of_damage
    :sign(_) => false
    :brackets(inside) => inside.all(it => it is :sign(sign) and sign.fills_a_hole)
      or inside.any(it => shows_damage(it, true))
  }
}

// Every such cell has brackets, so it's never one of the marks that stand alone, such as "?".
data Transcription { before: List<Piece>, bracketed: List<Piece>, after: List<Piece> }

fn Transcription.pieces(self) -> List<Piece> { @before + [Piece.brackets(@bracketed)] + @after }

fn Transcription.is_damaged(self) -> Bool { @pieces().any(piece => shows_damage(piece, false)) }

test "a cell is a gap just when its brackets show damage" (cells: [Transcription; 8]) {
  for cell in cells { expect is_gap(spelled(cell.pieces())) == cell.is_damaged() }
}

test "any sign between two others in brackets leaves a hole, or else a wording" {
  sign = each(Sign.all)
  expect is_gap("the l[.{sign.spelling}.]g frost") == sign.fills_a_hole
}

// The same mark goes in every gap, which is when damage looks most like agreement.
fn table_with(tradition: Tradition, damage: Str) -> Collation {
  table_text.read(tradition.table_text(gap: damage))
}

test "however damage is marked, it says no more than a blank does" (
  tradition: Tradition,
  cells: [Transcription; 4],
) {
  stemma = tradition.stemma()
  blank = weigh(table_with(tradition, ""), stemma)
  marks = cells.filter(cell => cell.is_damaged()).map(cell => spelled(cell.pieces()))
  for damage in marks + ["…", "..."] {
    marked = weigh(table_with(tradition, damage), stemma)
    expect marked.explanations == blank.explanations and marked.floor() == blank.floor()
    expect find_clues(marked, stemma) == find_clues(blank, stemma)
    expect report(marked) == report(blank)
    for link in stemma.links {
      expect forecast_moves(marked, stemma, link.book) == forecast_moves(blank, stemma, link.book)
    }

    // What's left is kept as it was written, but for runs of spaces.
    for passage in marked.collation.passages {
      for cell in passage.cells {
        if cell is :gap(left) { expect unicode.words(left) == unicode.words(damage) }
      }
    }
  }
}

// A space, and everything that Unicode calls punctuation but the signs for "and".
fn punctuation() -> List<Char> {
  ranges = unicode.category_ranges("P") else panic("it's a category")
  var marks: List<Char> = [' ']
  for range in ranges.chunks(2) {
    for code in range[0]..=range[1] {
      marks.push(Char.of(u32(code)) else panic("it's a character"))
    }
  }

  marks.filter(mark => mark is not '&' | '⁊' | '⹒')
}

test "once punctuation is ignored, a cell of any punctuation says no more than a blank does" (
  mixed: MixedTradition,
  picks: [u16; 4],
) {
  (stemma, marks) = (mixed.stemma(), punctuation())
  damage = picks.map(pick => "{marks[Int(pick) % marks.size]}").join("")
  blank = weigh(table_with(mixed.plain, ""), stemma)
  marked = weigh(table_with(mixed.plain, "\"{damage.replace(`"`, `""`)}\"").loosened(), stemma)
  expect marked.explanations == blank.explanations and marked.floor() == blank.floor()
  expect find_clues(marked, stemma) == find_clues(blank, stemma)
  expect report(marked) == report(blank)
}

test "that's so of every mark, even with a joiner or a variation selector, and it's still shown" {
  unseen = each("", "\u{200d}", "\u{fe0f}")
  for mark in punctuation() {
    cell = "{mark}{unseen} {mark}"
    exact = Collation { manuscripts: ["A", "B"], passages: [Passage("1", [cell, "oak"])] }
    expect exact.loosened().passages[0].cells == [:gap(cell), :wording(0, "oak")]
  }
}

// None of these is drawn, or changes the shape of a letter.
table Unseen       | written: Str {
  soft_hyphen      | "\u{ad}"
  arabic_mark      | "\u{61c}"
  zero_width_space | "\u{200b}"
  left_to_right    | "\u{200e}"
  right_to_left    | "\u{200f}"
  embedding        | "\u{202b}"
  embedding_end    | "\u{202c}"
  word_joiner      | "\u{2060}"
  isolate          | "\u{2067}"
  isolate_end      | "\u{2069}"
  byte_order_mark  | "\u{feff}"
}

fn with_inserted(text: Str, added: Str, at: Int) -> Text {
  var chars = text.chars.list().map(char => "{char}")
  chars.insert(at % (chars.size + 1), added)
  chars.join("")
}

fn passage_of(a: Str, b: Str) -> Passage { table_text.read("Passage,A,B\n1,{a},{b}").passages[0] }

test "a cell reads the same with unseen characters anywhere in it" (
  pieces: List<Piece>,
  marks: List<(Unseen, u8)>,
) {
  for plain in [spelled(pieces), unicode.nfd(spelled(pieces))] {
    var marked = copy plain
    for (mark, at) in marks { marked = with_inserted(marked, mark.written, at) }
    expect passage_of(plain, marked) == passage_of(plain, plain)
  }
}

test "nothing that Unicode calls invisible makes a gap into a wording" {
  gap = each("", "?", "lac.", "[. .]", "[missing]")
  ranges = unicode.property_ranges("Default_Ignorable_Code_Point") else panic("it's a property")
  for range in ranges.chunks(2) {
    // The last range has thousands, most of them unassigned.
    for code in range[0]..=min(range[1], range[0] + 16) {
      unseen = Char.of(u32(code)) else panic("it's a character")
      for at in 0..=gap.size {
        expect passage_of(with_inserted(gap, "{unseen}", at), "{unseen} {gap}").wordings.is_empty()
      }
    }
  }
}

test "a character that shapes the letters around it still makes a variant" {
  (plain, shaped) = each(("میرود", "می\u{200c}رود"), ("क्ष", "क्\u{200d}ष"), ("葛", "葛\u{e0100}"))
  expect passage_of(plain, shaped).wordings == [plain, shaped]
}
