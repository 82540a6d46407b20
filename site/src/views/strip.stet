// A tile for each passage, with the number of changes that it needs.
import ../desk
import ../drag
import ../focus
import ./whole_rows { WholeRows }
import ./words { changes_text }

// With more passages than this, the tiles are small and have no numbers.
const most_full_tiles = 80

pub view Strip() {
  live count = desk.collation.passages.size

  // The strip is one stop for the Tab key, and the arrow keys move along it.
  fn step(offset: Int) {
    focus.step_passage(offset)
    Window.focus("tile-{focus.passage}")
  }

  <div class="strip">
    <p>
      if @count > most_full_tiles {
        "A tile for each passage. "
      } else {
        "Changes in each passage. "
      } <b>"Red"</b>
      " ones resist the tree. Pick one to trace it."
    </p>
    <div
      class="tiles"
      class.dense={@count > most_full_tiles}
      on.keydown.left.prevent={step(-1)}
      on.keydown.right.prevent={step(1)}
      role="group"
      aria-label="Passages"
    >
      <WholeRows count={@count}>
        for at, passage in desk.collation.passages key at {
          changes = desk.evidence.explanations[at].changes
          resists = desk.evidence.extra_in(at) > 0
          is_gained = drag.preview?.shift.gained.has(at) else false
          is_lost = drag.preview?.shift.lost.has(at) else false
          <button
            id="tile-{at}"
            tabindex={if at == focus.passage { 0 } else { -1 }}
            class="plain tile"
            class.resists={resists}
            class.gained={is_gained}
            class.lost={is_lost}
            aria-pressed={focus.traced == at}
            aria-label="{passage.label}: {changes_text(changes)}{if resists { ", resists" } else { "" }}"
            data-tip={passage.label}
            on.click={if focus.traced == at { focus.open(:clues) } else { focus.show_passage(at) }}
          >
            if is_gained { "−1" } else if is_lost { "+1" } else { "{changes}" }
          </button>
        }
      </WholeRows>
    </div>
  </div>
}
