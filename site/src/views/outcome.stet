// The evidence that a move gains and loses.
import icons { Icon }
import ../desk { Outcome }
import ../focus
import ./words { move_text, signed }

pub view LastMove(outcome: Outcome) {
  <section class="last-move" aria-label="Your last move">
    <header>
      <p role="status"><b>{move_text(outcome.move)}</b> " " <Totals outcome={outcome}/></p>
      <button class="ghost icon small" aria-label="Dismiss" on.click={desk.dismiss_last_move()}>
        <Icon name={icons.x}/>
      </button>
    </header>
    <div class="gained"><span>"Gained"</span> <Chips passages={outcome.shift.gained}/></div>
    <div class="lost"><span>"Lost"</span> <Chips passages={outcome.shift.lost}/></div>
  </section>
}

pub view Totals(outcome: Outcome) {
  <span class="totals">
    "{outcome.shift.before} → {outcome.shift.after} "
    <Difference changes={outcome.shift.difference()}/>
  </span>
}

pub view Difference(changes: Int) {
  <b class="difference" class.better={changes < 0} class.worse={changes > 0}>{signed(changes)}</b>
}

// A button to trace each of these passages.
pub view Chips(passages: [Size]) {
  <div class="chips">
    if passages.is_empty() { <small>"nothing"</small> }
    for at in passages {
      <button class="plain" aria-pressed={focus.traced == at} on.click={focus.show_passage(at)}>
        {desk.collation.passages[at].label}
      </button>
    }
  </div>
}
