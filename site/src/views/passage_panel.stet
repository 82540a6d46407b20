// One passage: how it's worded, how well it fits the tree, and what the lost books could have had.
import icons { Icon }
import ../desk
import ../focus
import ../rules/collation { Cell, Passage }
import ../rules/direction { set_apart }
import ../rules/evidence { Evidence }
import ./wording { Inference, Wording }
import ./words { changes_text, listed }

pub view PassagePanel() {
  live at = focus.passage
  live passage = desk.collation.passages[@at]

  <header class="panel-title">
    <h2>{@passage.label}</h2>
    <button class="ghost icon" aria-label="Previous passage" on.click={focus.step_passage(-1)}>
      <Icon name={icons.chevron_left}/>
    </button>
    <button class="ghost icon" aria-label="Next passage" on.click={focus.step_passage(1)}>
      <Icon name={icons.chevron_right}/>
    </button>
  </header>
  <p class="verdict" class.resists={desk.evidence.extra_in(@at) > 0}>
    {verdict(desk.evidence, @at)}
  </p>

  if not @passage.wordings.is_empty() {
    <h3>"What survives"</h3>
    <ul class="readings">
      for wording in 0..@passage.wordings.size {
        <li>
          <Wording wording={wording} form={@passage.wordings[wording]}/>
          <small>
            {listed(desk.collation.witnesses_of(@at, wording).map(name => set_apart(name)))}
          </small>
          <OtherForms passage={@passage} wording={wording}/>
        </li>
      }
    </ul>
  }

  <h3>"What lost and damaged copies could have read"</h3>
  <dl class="inferences">
    for number in desk.evidence.tree.as_drawn {
      book = desk.evidence.tree.books[number]
      known = desk.evidence.knowledge(@at, number)
      if known is :survives(..) { continue }
      <div>
        <dt>
          {desk.screen_name_of(book)} if known is :damaged(..) { <small>" (gap)"</small> }
        </dt>
        <dd><Inference passage={@passage} wordings={known.wordings()}/></dd>
      </div>
    }
  </dl>
}

// No manuscript is left listed under words that it doesn't have.
view OtherForms(passage: Passage, wording: Size) {
  for form in passage.all_forms() {
    if form == passage.wordings[wording] { continue }
    names = manuscripts_with(passage, :wording(wording, form))
    if names.is_empty() { continue }
    <small class="other-form">"{listed(names)}: " <span dir="auto">{form}</span></small>
  }
}

fn manuscripts_with(passage: Passage, cell: Cell) -> List<Text> {
  var names = List<Text>()
  for column, name in desk.collation.manuscripts {
    if passage.cells[column] == cell { names.push(set_apart(name)) }
  }

  names
}

fn verdict(evidence: Evidence, at: Size) -> Text {
  wordings = evidence.collation.passages[at].wordings.size
  changes = changes_text(evidence.explanations[at].changes)
  if wordings == 0 {
    return "This passage survives nowhere, so it says nothing about the tree."
  }

  if wordings == 1 {
    return "Wherever this passage survives it reads the same, so it needs no change."
  }

  if evidence.extra_in(at) == 0 {
    return "Fits this tree: {changes}, the fewest that {wordings} wordings allow."
  }

  floor = evidence.collation.passages[at].floor()
  "Resists this tree: {changes}, where {floor} could do. Different scribes would have had to hit on the same words."
}
