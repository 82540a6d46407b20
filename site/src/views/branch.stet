// The line from a book's source. It says how many changes the scribe made, or while a passage is
// traced, whether that one changed here.
import ../desk
import ../drag
import ../focus
import ../rules/collation { letter }
import ../rules/evidence { Evidence }
import ../rules/layout { Point, branch_path, stem_height }
import ../rules/parsimony { Explanation }
import ./wording { color_of }
import ./words { span_text }

pub view Branch(at: Size) {
  live top = desk.layout.tops[at]
  live source = desk.layout.tops[desk.evidence.tree.sources[at]]
  live traced = focus.traced.map(passage => desk.evidence.explanations[passage])
  live change = @traced?.change_at(at)
  live label = if @traced is some(it) { change_text(it, at) } else { count_text(desk.evidence, at) }
  live handed_down = wording_handed_down(desk.evidence, try focus.traced, at)

  <g
    class="branch ink-{color_of(@handed_down else 0)}"
    class.inked={@handed_down is not none}
    class.certain={@change is some(:certain)}
    class.possible={@change is some(:possible)}
    class.carried={drag.branch.has(desk.evidence.tree.books[at])}
    data-book={desk.bare_name_of(desk.evidence.tree.books[at])}
  >
    <path class="line" d={branch_path(@source, @top)}/>
    if drag.carried is none and @label is some(text) { <Label top={@top} text={text}/> }
  </g>
}

// A branch takes a wording's color if that was certainly handed down it. One that leads to a gap
// takes none, since it would look like agreement, and nor does one whose book may have borrowed.
fn wording_handed_down(evidence: Evidence, passage: Size, at: Size) -> Size? {
  known = evidence.knowledge(passage, at)
  if known is :damaged(..) or evidence.explanations[passage].change_at(at) is not :absent {
    return none
  }

  above = evidence.knowledge(passage, evidence.tree.sources[at])
  if known.wordings() is [only] and above.wordings() == [only] { only } else { none }
}

// A 0 is only worth showing where a second source may have cleared the scribe.
fn count_text(evidence: Evidence, at: Size) -> Text? {
  span = evidence.changes_by(at)
  if span.most > 0 or evidence.tree.seconds[at] is not none { span_text(span) } else { none }
}

// Gives "a→b", with a question mark if some equally good history has no change here.
fn change_text(explanation: Explanation, at: Size) -> Text? {
  change = explanation.change_at(at)
  if change is :absent { return none }
  doubt = if change is :possible { "?" } else { "" }
  steps = explanation.steps[at]
  (some(from), some(to)) = (steps.only_dropped(), steps.only_made()) else return "change{doubt}"
  "{letter(from)}→{letter(to)}{doubt}"
}

view Label(top: Point, text: Str) {
  live width = 16.0 + 7.5 * F64(text.char_count())

  <g class="label" transform="translate({top.x} {top.y - stem_height / 2.0 - 2.0})">
    <rect x={-@width / 2.0} y="-11" width={@width} height="22" rx="11"/>
    <text y="4.5">{text}</text>
  </g>
}
