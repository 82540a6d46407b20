// Why the archetype can't be moved: there's nowhere outside its branch.
part of stemma

proof fn all_descend_from_archetype(stemma: Stemma, count: Int) {
  require 0 <= count <= stemma.links.size
  claim every at in 0..count { stemma.branch(:archetype).has(stemma.links[at].book) }

  if count > 0 { all_descend_from_archetype(stemma, count - 1) }
}
