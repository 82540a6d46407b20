// The rules for drawing second sources, and for changing a tree that has them.
import json
import ./helpers { MixedTradition, book, tree, written }
import ./sample { sample }
import ./stemma { Book, Link, Move, Place, Stemma }

fn names(books: [Book]) -> Text { books.map(it => it.name()).join(" ") }

test "a second source is drawn, changed and dropped, and the first sources stay" {
  var stemma = tree("Ω>A Ω>B Ω>C B~A")
  stemma.set_second_source(book("A"), book("C"))
  expect written(stemma) == "Ω>A Ω>B Ω>C C~A"
  stemma.drop_second_source(book("A"))
  expect stemma == tree("Ω>A Ω>B Ω>C")
}

test "nothing is offered that would make a loop, or give a book the same source twice" {
  var stemma = sample().stemma
  stemma.set_second_source(book("Hereford"), book("γ"))
  expect names(stemma.second_sources_for(book("α"))) == "β Ely Fleury"
  expect stemma.second_sources_for(:archetype).is_empty()
  expect not stemma.places_for(book("Hereford")).has(:under(book("γ")))
  for above in [book("γ"), book("α")] {
    expect not stemma.places_for(above).has(:under(book("Hereford")))
    expect stemma.places_for(above).has(:beside(book("Hereford")))
  }
}

test "a fifth second source isn't offered, but one of the four can be changed" {
  stemma = tree("Ω>A Ω>B Ω>C Ω>D Ω>E Ω>F A~B A~C A~D A~E")
  expect stemma.second_sources_for(book("F")).is_empty()
  expect names(stemma.second_sources_for(book("E"))) == "B C D F"
}

test "a move, or a new lost copy, leaves the second sources as they are" {
  var stemma = tree("Ω>A Ω>B Ω>C A~B").after(Move { book: book("A"), place: :beside(book("B")) })
  stemma.insert_above(book("β"), book("A"))
  expect written(stemma) == "Ω>α α>B Ω>C α>β β>A A~B"
}

test "a removed book loses its second source, and its borrowers pass to its source" {
  (before, after) = each(
    ("Ω>A Ω>α α>B A~α", "Ω>A Ω>B"),
    ("Ω>A A>α Ω>B α~B", "Ω>A Ω>B A~B"),
    ("Ω>A A>α A>B α~B", "Ω>A A>B"),
    ("Ω>A A>α α>B A~B", "Ω>A A>B"),
  )
  var stemma = tree(before)
  stemma.remove(book("α"))
  expect written(stemma) == after
}

test "borrowers pass to the nearest book that stays in the table" {
  stemma = tree("Ω>A Ω>B B>E Ω>D A>C E~C")
  expect written(stemma.fitted(["A", "C", "D"])) == "Ω>A Ω>D A>C Ω~C"
  expect written(stemma.fitted(["C", "D"])) == "Ω>D Ω>C"
}

test "tidying spares a book that has or is a second source" {
  var stemma = tree("Ω>α α>A Ω>β Ω>γ γ>B β~α")
  stemma.remove_idle()
  expect written(stemma) == "Ω>α α>A Ω>β Ω>B β~α"
}

test "tidying spares a second source even if it makes that the first" {
  var stemma = tree("Ω>α α>β β>A Ω>B α~A")
  stemma.remove_idle()
  expect written(stemma) == "Ω>α α>A Ω>B"
}

data Unchecked is json.Json { links: List<Link>, second_links: List<Link> }

// What a file with these links reads as.
fn read_back(links: [Link], second_links: [Link]) -> Stemma? {
  json.try_decode<Stemma>(json.encode(Unchecked { links, second_links }))
}

test "a saved tree whose second sources break a rule is refused" {
  (seconds, is_read) = each(
    ("A~B A~C A~D A~E", true),
    ("F~A", true),
    ("Ω~G", true),
    ("A~B A~C A~D A~E A~F", false),
    ("A~B B~A", false),
    ("A~A", false),
    ("G~B B~F", false),
    ("A~Ω", false),
    ("F~G", false),
    ("A~B C~B", false),
    ("A~B A~B", false),
    ("Z~A", false),
    ("A~Z", false),
  )
  second_links = seconds.words().list().map(word => {
    (source, some(name)) = word.cut('~') else panic("a second link has a ~")
    Link { book: book(name), source: book(source) }
  })

  links = tree("Ω>A Ω>B Ω>C Ω>D Ω>E Ω>F F>G").links
  expect read_back(links, second_links).map(it => it.second_links)
    == if is_read { some(second_links) } else { none }
}

test "a tree that was saved before there were second sources has none" {
  saved = `{"links":[{"book":{"surviving":"A"},"source":"archetype"}]}`
  expect json.try_decode<Stemma>(saved) == tree("Ω>A")
}

// Follows every line of sources up from a book. One that's longer than the list has looped.
fn climbs_forever(links: [Link], from: Book, steps: Int) -> Bool {
  steps > links.size
    or links.any(link => link.book == from and climbs_forever(links, link.source, steps + 1))
}

fn is_sound(links: [Link]) -> Bool {
  Set.of(links).size == links.size and not links.any(link => climbs_forever(links, link.book, 0))
}

test "what's offered is just what makes no loop and repeats no link" (mixed: MixedTradition) {
  stemma = mixed.stemma()
  (all, added) = (stemma.links + stemma.second_links, stemma.next_lost())
  for own in stemma.links {
    (places, seconds) = (stemma.places_for(own.book), stemma.second_sources_for(own.book))
    cut = all.filter(link => link != own)
    has_room = stemma.second_links.count(link => link.book != own.book) < 4
    for source in stemma.books() {
      link = Link { book: own.book, source }
      expect places.has(:under(source)) == (link != own and is_sound(cut + [link]))
      expect seconds.has(source) == (has_room and is_sound(all + [link]))
    }

    for sibling in stemma.links {
      joined = cut.filter(link => link != sibling) + [
        Link { book: added, source: sibling.source },
        Link { book: sibling.book, source: added },
        Link { book: own.book, source: added },
      ]
      expect places.has(:beside(sibling.book)) == is_sound(joined)
    }
  }
}
