import ./helpers { Tradition, tree }

test "a source is centered over its branch, a row above its copies" {
  tops = arrange(tree("Ω>α α>A α>B Ω>C").numbered()).tops
  expect tops.map(top => top.x) == [380.0, 306.0, 232.0, 380.0, 528.0]
  expect tops.map(top => top.y) == [24.0, 170.0, 316.0, 316.0, 170.0]
}

test "every card is inside the picture, and none touches another" (tradition: Tradition) {
  layout = arrange(tradition.stemma().numbered())
  for at, top in layout.tops {
    expect card_width / 2.0 < top.x < layout.width - card_width / 2.0
    expect 0.0 < top.y < layout.height - card_height
    for other in layout.tops[..at] {
      expect (other.x - top.x).abs() > card_width or (other.y - top.y).abs() > card_height
    }
  }
}
