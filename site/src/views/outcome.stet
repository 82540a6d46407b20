// The evidence that a move gains and loses.
import icons { Icon }
import ../desk { Outcome }
import ../focus
import ./whole_rows { WholeRows }
import ./words { move_text, signed }

pub view LastMove(outcome: Outcome) {
  <section class="last-move" aria-label="Your last move">
    <header>
      <p role="status"><b>{move_text(outcome.move)}</b> " " <Totals outcome={outcome}/></p>
      <button class="ghost icon small" aria-label="Dismiss" on.click={desk.dismiss_last_move()}>
        <Icon name={icons.x}/>
      </button>
    </header>
    <div class="gained"><span>"Gained"</span> <Chips passages={outcome.shift.gained}/></div>
    <div class="lost"><span>"Lost"</span> <Chips passages={outcome.shift.lost}/></div>
  </section>
}

pub view Totals(outcome: Outcome) {
  <span class="totals">
    "{outcome.shift.before} → {outcome.shift.after} "
    <Difference changes={outcome.shift.difference()}/>
  </span>
}

pub view Difference(changes: Int) {
  <b class="difference" class.better={changes < 0} class.worse={changes > 0}>{signed(changes)}</b>
}

// A label has one line, so a longer one than this may be cut short.
const most_sure_to_fit = 20

// A button to trace each of these passages.
pub view Chips(passages: [Size]) {
  <div class="chips">
    <WholeRows count={passages.size}>
      if passages.is_empty() { <small>"nothing"</small> }
      for at in passages {
        label = desk.collation.passages[at].label
        <button
          class="plain"
          aria-pressed={focus.traced == at}
          data-tip={if label.char_count() > most_sure_to_fit { some(label) } else { none }}
          on.click={focus.show_passage(at)}
        >
          {label}
        </button>
      }
    </WholeRows>
  </div>
}
