// Why the archetype can't be moved: every book descends from it.
part of stemma

proof fn all_descend_from_archetype(stemma: Stemma, count: Int) {
  require 0 <= count <= stemma.links.size
  claim every at in 0..count { stemma.descendants(:archetype).has(stemma.links[at].book) }

  if count > 0 { all_descend_from_archetype(stemma, count - 1) }
}
