// How to read the page, and how far to trust it.
import widgets/dialog

pub view Guide(on.close) {
  <dialog.Dialog class="guide" aria-label="How it works" on.close={on.close()}>
    <h2 tabindex="-1" autofocus>"How it works"</h2>
    <p>
      "Scribes make changes, and whoever copies their work inherits them. So manuscripts that share a change "
      "are probably related, and a good family tree is one that needs few changes to explain them all."
    </p>
    <h3>"The count"</h3>
    <p>
      "For each passage, the page finds the wordings for the lost copies that need the fewest changes. "
      "Any change of wording counts as one. A passage resists the tree if the same wording has to arise twice."
    </p>
    <p>
      "Capitals and punctuation count too, unless you tick the box that ignores them, under “Correct the table”. "
      "A wording then goes by its commonest form, and each manuscript still shows its own. "
      "A cell that has nothing but punctuation is then a gap."
    </p>
    <h3>"Gaps and ties"</h3>
    <p>
      "A damaged passage is treated like a lost one: it agrees with nothing and differs from nothing. "
      "In a clue, a damaged manuscript's copies may speak for it. "
      "Where several wordings are equally good, all are shown. Choosing one for a copy can rule out others "
      "for its neighbors, and a range such as 2–3 on a branch means that a change could be another scribe's."
    </p>
    <h3>"Rearranging"</h3>
    <p>
      "Drop a manuscript on another to make that its source, or just above another to give the two a new "
      "lost source. Or select it and use Move, which also works from the keyboard."
    </p>
    <h3>"Second sources"</h3>
    <p>
      "Select a manuscript to give it a second source, which is drawn as a solid arrow. A dashed one is only a "
      "suggestion. In each passage the scribe may then follow either source, so a change is a wording that "
      "matches neither. A link never raises the count, and even chance coincidences can make one look good."
    </p>
    <h3>"What the count can't tell you"</h3>
    <p>
      "It can't tell which wording is the error, so it can't tell which end of the tree is the top. "
      "And a clue is only a reason to look again: easy slips do happen twice, and the clues look just "
      "one move ahead, so a quite different tree may do better."
    </p>
    <p class="muted">
      "The sample tale and its manuscripts are invented. Your work stays in this browser."
    </p>
    <footer><button on.click={on.close()}>"Close"</button></footer>
  </dialog.Dialog>
}
