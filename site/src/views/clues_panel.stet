// What the coincidences in this tree suggest.
import icons { Icon }
import ../desk
import ../rules/clues { Clue }
import ../rules/stemma { Book }
import ./outcome { Chips, Difference }
import ./second_source_panel { NoRoom }
import ./words { listed }

pub view CluesPanel() {
  live resisting = desk.evidence.resisting()
  live told = Set.of(desk.clues.flat_map(clue => clue.shared))
  live others = @resisting.filter(passage => not @told.has(passage))
  live faint = desk.clues.filter(clue => clue.could_be_chance())

  if @resisting.is_empty() {
    <h2>"Every passage fits"</h2>
    <p>"No tree can explain these readings with fewer changes, though others may do as well."</p>
  }
  for clue in desk.clues key (clue.move.book, clue.other) {
    if clue.could_be_chance() { continue }
    match clue.verdict {
      :misplaced => <Misplaced clue={clue}/>
      :two_sources => <TwoSources clue={clue}/>
    }
  }
  if not @faint.is_empty() { <h3>"Could be chance"</h3> }
  for clue in @faint key (clue.move.book, clue.other) { <TwoSources clue={clue}/> }
  if not @others.is_empty() {
    <h3>
      if desk.clues.is_empty() { "Passages that resist" } else { "Other passages that resist" }
    </h3>
    if desk.clues.is_empty() {
      <p>"No coincidence was found to repeat, so these may be chance."</p>
    }
    <div class="others"><Chips passages={@others}/></div>
  }
  <IdleCopies/>
}

// How a clue speaks of one of its two books. `who` has the wordings, and `note` tells of the book's
// gaps. Those are listed after it, unless they're all of the clue's passages.
data Credit { who: Text, is_itself: Bool = false, note: Text? = none, listed_gaps: List<Size> = [] }

fn credit_for(clue: Clue, book: Book) -> Credit {
  name = desk.screen_name_of(book)
  match clue.sharer_for(book, desk.evidence) {
    :itself => Credit { who: name, is_itself: true }
    :its_copies => Credit {
      who: "{name}’s copies",
      note: "{name} itself has a gap in each of these passages.",
    }
    :itself_or_copies(gaps) => Credit {
      who: "{name} or its copies",
      note: "{name} itself has a gap in {gaps.size} of these, where the wording is its copies’:",
      listed_gaps: gaps,
    }
  }
}

view Misplaced(clue: Clue) {
  live name = desk.screen_name_of(clue.move.book)
  live other = desk.screen_name_of(clue.other)
  live count = clue.shared.size
  live own = credit_for(clue, clue.move.book)
  live partner = credit_for(clue, clue.other)
  live is_together = clue.move.place.book() == clue.other

  <article class="clue misplaced">
    if @is_together {
      <h2><Icon name={icons.git_branch}/>"{@name} may belong with {@other}"</h2>
    } else {
      <h2><Icon name={icons.git_branch}/>"{@name} may be in the wrong place"</h2>
    }
    <p>
      if not @own.is_itself {
        "{@own.who} share {@count} wordings with {@partner.who}"
      } else if @is_together and @partner.is_itself {
        "They share {@count} wordings"
      } else {
        "It shares {@count} wordings with {@partner.who}"
      }
      " that this tree puts down to coincidence."
    </p>
    <Chips passages={clue.shared}/>
    <GapNote credit={@own}/>
    <GapNote credit={@partner}/>
    <MoveButton clue={clue}/>
  </article>
}

view TwoSources(clue: Clue) {
  live name = desk.screen_name_of(clue.move.book)
  live other = desk.screen_name_of(clue.other)
  live source = desk.stemma.source_of(clue.move.book).map(it => desk.screen_name_of(it)) else ""
  live own = credit_for(clue, clue.move.book)
  live partner = credit_for(clue, clue.other)

  <article class="clue two-sources">
    if clue.could_be_chance() {
      <h2>
        <Icon name={icons.dices}/>
        "{@own.who} {if @own.is_itself { "shares" } else { "share" }} a few wordings with {@partner.who}"
      </h2>
    } else if desk.stemma.second_source_of(clue.move.book) is none {
      <h2><Icon name={icons.git_merge}/>"The scribe of {@name} may have used two sources"</h2>
    } else {
      <h2><Icon name={icons.git_merge}/>"The scribe of {@name} may have used another source"</h2>
    }
    <p>
      if @own.is_itself { "It agrees" } else { "{@own.who} agree" }
      " with {@partner.who} in {clue.shared.size} passages, against its own family:"
    </p>
    <Chips passages={clue.shared}/>
    <GapNote credit={@own}/>
    <GapNote credit={@partner}/>
    <p>"But {clue.forecast.lost.size} passages hold it where it is, under {@source}:"</p>
    <Chips passages={clue.forecast.lost}/>
    if clue.could_be_chance() {
      <p class="aside">"So few coincidences could well be chance."</p>
    }
    if clue.is_mutual {
      <p class="aside">"The borrowing could also have run from {@name} to {@other}."</p>
    }
    <DrawButton book={clue.move.book} source={clue.other}/>
    <MoveButton clue={clue}/>
  </article>
}

view GapNote(credit: Credit) {
  if credit.note is some(note) { <p class="aside">{note}</p> }
  if not credit.listed_gaps.is_empty() { <Chips passages={credit.listed_gaps}/> }
}

view DrawButton(book: Book, source: Book) {
  if desk.stemma.second_sources_for(book).has(source) {
    <button class="small try" on.click={desk.rearrange(it => it.set_second_source(book, source))}>
      "Draw {desk.screen_name_of(source)} as {desk.screen_name_of(book)}’s second source"
      if desk.stemma.second_source_of(book) is some(drawn) {
        ", in place of {desk.screen_name_of(drawn)}"
      }
      " "
      <Difference changes={desk.cost_of(it => it.set_second_source(book, source))}/>
    </button>
  } else if not desk.stemma.has_room_for(book) {
    <NoRoom/>
  }
}

view MoveButton(clue: Clue) {
  <button class="small try" on.click={desk.make(clue.move)}>
    match clue.move.place {
      :under(
        source
      ) => "Try {desk.screen_name_of(clue.move.book)} under {desk.screen_name_of(source)} "
      :beside(
        sibling
      ) => "Try {desk.screen_name_of(clue.move.book)} beside {desk.screen_name_of(sibling)} "
    }
    <Difference changes={clue.forecast.difference()}/>
  </button>
}

view IdleCopies() {
  live idle = desk.evidence.tree.in_order().filter(book => desk.stemma.is_idle(book))

  if not @idle.is_empty() {
    <h3>"Lost copies that explain nothing"</h3>
    <p class="idle">
      "The count is the same without {listed(@idle.map(book => desk.screen_name_of(book)))}."
    </p>
    <button class="small try" on.click={desk.rearrange(it => it.remove_idle())}>
      "Tidy the tree"
    </button>
  }
}
