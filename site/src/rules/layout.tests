import ./helpers { MixedTradition, Tradition, book, tree }

test "a source is centered over its branch, a row above its copies" {
  tops = arrange(tree("Ω>α α>A α>B Ω>C").numbered()).tops
  expect tops.map(top => top.x) == [380.0, 306.0, 232.0, 380.0, 528.0]
  expect tops.map(top => top.y) == [24.0, 170.0, 316.0, 316.0, 170.0]
}

test "every card is inside the picture, and none touches another" (tradition: Tradition) {
  layout = arrange(tradition.stemma().numbered())
  for at, top in layout.tops {
    expect layout.card_width / 2.0 < top.x < layout.width - layout.card_width / 2.0
    expect 0.0 < top.y < layout.height - card_height
    for other in layout.tops[..at] {
      expect (other.x - top.x).abs() > layout.card_width or (other.y - top.y).abs() > card_height
    }
  }
}

test "a drop lands under a card's book, beside a stem's, and otherwise nowhere" {
  numbered = tree("Ω>α α>A α>B Ω>C").numbered()
  layout = arrange(numbered)
  expect layout.place_at(numbered, Point { x: 250.0, y: 350.0 }) == :under(book("A"))
  expect layout.place_at(numbered, Point { x: 380.0, y: 300.0 }) == :beside(book("B"))
  expect layout.place_at(numbered, Point { x: 380.0, y: 10.0 }) is none
  expect layout.place_at(numbered, Point { x: 528.0, y: 350.0 }) is none
}

test "in any tree, a drop on a card or its stem lands at that book" (tradition: Tradition) {
  numbered = tradition.stemma().numbered()
  layout = arrange(numbered)
  edge = layout.card_width / 2.0
  for at, top in layout.tops {
    for x in [top.x - edge, top.x, top.x + edge] {
      for y in [top.y, top.y + card_height] {
        expect layout.place_at(numbered, Point { x, y }) == :under(numbered.books[at])
      }
    }

    above = layout.place_at(numbered, Point { x: top.x, y: top.y - stem_height / 2.0 })
    expect above == if at == 0 { none } else { some(Place.beside(numbered.books[at])) }
  }
}

test "a large tradition with short names gets narrow cards" {
  for count in [12, 13] {
    layout = arrange(tree(List.filled_by(count, at => "Ω>M{at}").join(" ")).numbered())
    expect layout.card_width == if count == 12 { 136.0 } else { 58.0 }
    expect layout.tops[2].x - layout.tops[1].x > layout.card_width
  }
}

test "drawing second sources moves no card" (mixed: MixedTradition) {
  (plain, numbered) = (mixed.plain.stemma().numbered(), mixed.stemma().numbered())
  tops = arrange(numbered).tops
  expect plain.books.map(book => tops[numbered.number_of(book)]) == arrange(plain).tops
}

// A curve stays within the box of its ends and bends, and a straight line joins it to the next.
// This tries the lines of both drawn and suggested sources.
fn expect_clear_courses(numbered: Numbered) {
  layout = arrange(numbered)
  half = layout.card_width / 2.0
  for from in layout.tops {
    for to in layout.tops.filter(top => top != from) {
      drawn = [0, 3].map(lane => layout.course(from, to, lane))
      for curves in drawn + [0, 3, 8].map(lane => layout.suggested_course(from, to, lane)) {
        (start, end) = (curves[0].from, curves[curves.size - 1].to)
        expect (start.x - from.x).abs() < half and [0.0, card_height].has(start.y - from.y)
        expect (end.x - to.x).abs() < half and [0.0, card_height].has(end.y - to.y)
        for at, curve in curves {
          heights = [curve.from.y, curve.first_bend, curve.last_bend, curve.to.y]
          expect heights.all(y => 0.0 <= y <= layout.height) and 0.0 < curve.to.x < layout.width
          expect layout.tops.all(
            top => heights.all(y => y <= top.y) or heights.all(y => y >= top.y + card_height)
          )
          next = curves.get(at + 1) else continue
          row = min(curve.to.y, next.from.y)
          expect next.from.x == curve.to.x and (next.from.y - curve.to.y).abs() == card_height
          expect layout.tops.all(top => top.y != row or (top.x - curve.to.x).abs() > half)
        }
      }
    }
  }
}

test "a second source's line joins its two cards, and crosses none" (tradition: Tradition) {
  expect_clear_courses(tradition.stemma().numbered())
}

test "a second source's line finds its way between narrow cards" {
  links = List.filled_by(24, at => if at < 3 { "Ω>M{at}" } else { "M{at / 2 - 1}>M{at}" })
  expect_clear_courses(tree(links.join(" ")).numbered())
}
