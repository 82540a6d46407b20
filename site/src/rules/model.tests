// A slow model of counting with second sources. It tries every history, and knows books by name.
import ./collation { Collation }
import ./evidence { Span, weigh }
import ./helpers { MixedTradition }
import ./stemma { Book, Stemma }

// A wording for each book.
pub type History = Map<Book, Size>

fn reads_as(history: History, book: Book, source: Book?) -> Bool {
  source is some(it) and history.get(book) == history.get(it)
}

fn is_change(stemma: Stemma, history: History, book: Book) -> Bool {
  book is not :archetype
    and not reads_as(history, book, stemma.source_of(book))
    and not reads_as(history, book, stemma.second_source_of(book))
}

fn changes_in(stemma: Stemma, history: History) -> Int {
  stemma.links.count(link => is_change(stemma, history, link.book))
}

// A lost or damaged book may have any wording, even one that no manuscript has.
fn best_histories(collation: Collation, stemma: Stemma, at: Size) -> List<History> {
  passage = collation.passages[at]
  var histories: List<History> = [Map()]
  for book in stemma.books() {
    column = if book is :surviving(name) { collation.manuscripts.find(name) } else { none }
    choices: List<Size> = if column is some(it) and passage.cells[it] is :wording(own, _) {
      [own]
    } else {
      List.filled_by(passage.wordings.size + 1, wording => Size(wording))
    }

    histories = histories.flat_map(start => choices.map(wording => {
      var longer = copy start
      longer[book] = wording
      longer
    }))
  }

  fewest = histories.map(it => changes_in(stemma, it)).min() else panic("there's one")
  histories.filter(it => changes_in(stemma, it) == fewest)
}

test "counts, ties and ranges agree with trying every history" (mixed: MixedTradition) {
  set_time_limit(3m)
  (stemma, all) = (mixed.stemma(), mixed.collation())
  collation = Collation { ..all, passages: all.passages[..2] }
  evidence = weigh(collation, stemma)
  bests = [0, 1].map(passage => best_histories(collation, stemma, passage))
  expect evidence.changes() == bests.sum(best => changes_in(stemma, best[0]))
  expect evidence.changes() >= evidence.floor()
  for at, book in evidence.tree.books {
    expect evidence.changes_by(at) == Span {
      least: bests.count(best => best.all(it => is_change(stemma, it, book))),
      most: bests.count(best => best.any(it => is_change(stemma, it, book))),
    }

    for passage, best in bests {
      if collation.passages[passage].wordings.is_empty() { continue }
      expect Set.of(evidence.knowledge(passage, at).wordings())
        == Set.of(best.filter_map(it => it.get(book)))
    }
  }
}

fn has_gap(collation: Collation, passage: Size, book: Book) -> Bool {
  book is :surviving(name)
    and collation.manuscripts.find(name) is some(column)
    and collation.passages[passage].cells[column] is :gap(_)
}

test "borrowings agree with trying every history" (mixed: MixedTradition) {
  set_time_limit(3m)
  (stemma, collation) = (mixed.stemma(), mixed.collation())
  evidence = weigh(collation, stemma)
  for passage in 0..2 {
    best = best_histories(collation, stemma, passage)
    for link in stemma.second_links {
      times = best.count(
        it => reads_as(it, link.book, link.source)
          and not reads_as(it, link.book, stemma.source_of(link.book))
      )
      is_damaged =
        has_gap(collation, passage, link.book) or has_gap(collation, passage, link.source)
      expect evidence.borrowed(passage, evidence.tree.number_of(link.book))
        == if times == best.size {
          :yes
        } else if times == 0 or is_damaged {
          :no
        } else {
          :uncertain
        }
    }
  }
}
