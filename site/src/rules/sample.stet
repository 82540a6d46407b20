// An invented tale in eight invented manuscripts, for the page to open with. Two of them start in
// the wrong place, and the scribe of a third used two sources.
import ./project { Project, Table }
import ./stemma { Book, Stemma }

const readings: Str = embed "sample.csv"

pub fn sample() -> Project {
  (alpha, beta, gamma) = (Book.lost("α"), Book.lost("β"), Book.lost("γ"))
  var stemma = Stemma()
  stemma.add(alpha, :archetype)
  stemma.add(:surviving("Ashby"), alpha)
  stemma.add(:surviving("Durham"), alpha)
  stemma.add(:surviving("Ghent"), alpha)
  stemma.add(gamma, alpha)
  stemma.add(:surviving("Bruges"), gamma)
  stemma.add(:surviving("Corbie"), gamma)
  stemma.add(beta, :archetype)
  stemma.add(:surviving("Ely"), beta)
  stemma.add(:surviving("Hereford"), :surviving("Ely"))
  stemma.add(:surviving("Fleury"), beta)
  Project {
    title: "The Bell Beneath the Ice (an invented sample)",
    table: Table { text: readings },
    stemma,
  }
}
