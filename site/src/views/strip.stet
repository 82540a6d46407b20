// A tile for each passage, with the number of changes that it needs.
import ../desk
import ../focus
import ./words { changes_text }

pub view Strip() {
  <div class="strip">
    <p>"Changes in each passage. " <b>"Red"</b> " ones resist the tree. Pick one to trace it."</p>
    <div class="tiles" role="group" aria-label="Passages">
      for at, passage in desk.collation.passages key at {
        changes = desk.evidence.explanations[at].changes
        resists = desk.evidence.extra_in(at) > 0
        <button
          class="plain tile"
          class.resists={resists}
          aria-pressed={focus.traced == at}
          aria-label="{passage.label}: {changes_text(changes)}{if resists { ", resists" } else { "" }}"
          data-tip={passage.label}
          on.click={if focus.traced == at { focus.open(:clues) } else { focus.show_passage(at) }}
        >
          "{changes}"
        </button>
      }
    </div>
  </div>
}
