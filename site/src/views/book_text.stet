// A book's text, passage by passage. What's inferred never looks like what survives.
import ../desk
import ../focus
import ./wording { Inference }

pub view BookText(at: Size) {
  <h3>
    if desk.evidence.tree.books[at] is :surviving(_) {
      "Its text"
    } else {
      "Its text, reconstructed"
    }
  </h3>
  <ol class="text">
    for number, passage in desk.collation.passages key number row_height 28 {
      known = desk.evidence.knowledge(number, at)
      change = desk.evidence.explanations[number].change_at(at)
      <li>
        <button class="link" on.click={focus.show_passage(number)}>{passage.label}</button>
        <div>
          match known {
            :survives(_, form) => <span class="words" dir="auto">{form}</span>
            :lost([wording]) => <i class="words" dir="auto">{passage.wordings[wording]}</i>
            :lost(wordings) => <Inference passage={passage} wordings={wordings}/>
            :damaged(left, _) => {
              <span class="words gap" dir="auto">{left}</span>
              <small>" gap"</small>
            }
          }
          if known is not :damaged(..) and change is not :absent {
            <small class="changed">
              if change is :certain { " changed here" } else { " perhaps changed here" }
            </small>
          }
        </div>
      </li>
    }
  </ol>
}
