// The evidence that a move gains and loses, by the proved counts before and after it.
part of evidence

// The passages that need fewer changes after a move, those that need more, and the sum of it all.
// Only `shift` makes one, so its claims hold of every Shift.
pub type Shift {
  pub readonly gained: List<Size>,
  pub readonly lost: List<Size>,
  pub readonly before: Int,
  pub readonly after: Int,
}

pub fn Shift.difference(self) -> Int { @after - @before }

pub fn shift(before: Evidence, after: Evidence) -> Shift {
  require before.explanations.size == after.explanations.size
  claim result.before == before.changes() and result.after == after.changes()
  claim result.difference() == after.changes() - before.changes()
  claim is_in_order(result.gained) and is_in_order(result.lost)
  claim every at: Size {
    if at < before.explanations.size {
      (was, now) = (before.explanations[at].changes, after.explanations[at].changes)
      result.gained.has(at) == (now < was) and result.lost.has(at) == (now > was)
    } else {
      not result.gained.has(at) and not result.lost.has(at)
    }
  }

  // The count never moves without a passage to show for it.
  claim if result.after > result.before { not result.lost.is_empty() } by {
    rise_has_a_passage(before, after, before.explanations.size)
  }

  claim if result.after < result.before { not result.gained.is_empty() } by {
    rise_has_a_passage(after, before, before.explanations.size)
  }

  Shift {
    gained: before.passages_where(
      at => after.explanations[at].changes < before.explanations[at].changes
    ),
    lost: before.passages_where(
      at => after.explanations[at].changes > before.explanations[at].changes
    ),
    before: before.changes(),
    after: after.changes(),
  }
}
