// One book: where it could go instead, and its text as it survives or can be reconstructed.
import icons { Icon }
import widgets/menus
import ../desk
import ../focus
import ../rules/forecast { forecast_moves }
import ../rules/stemma { Book, Move }
import ./book_text { BookText }
import ./outcome { Difference }
import ./second_source_panel { SecondSourcePanel }
import ./words { listed }

pub view BookPanel() {
  live book = focus.book

  <header class="panel-title"><h2>{desk.screen_name_of(@book)}</h2></header>
  <p class="kin">{kin_text(@book)}</p>
  <div class="actions">
    if @book is not :archetype {
      <menus.Menu class="small" popup_class="places">
        view label() { "Move" <Icon name={icons.chevron_down}/> }
        <Places book={@book}/>
      </menus.Menu>
      <button class="small" on.click={add_above(@book)}>"Add a lost copy above"</button>
    }
    <button class="small" on.click={add_below(@book)}>"Add a lost copy below"</button>
    if @book is :lost(_) {
      <button class="small" on.click={remove(@book)}>"Remove"</button>
    }
  </div>
  if @book is not :archetype { <SecondSourcePanel book={@book}/> }
  <BookText at={desk.evidence.tree.number_of(@book)}/>
}

// Every move that dragging could make, the best first.
view Places(book: Book) {
  live ranked =
    forecast_moves(desk.evidence, desk.stemma, book).sorted_by(((_, it)) => it.difference())

  for (place, forecast) in @ranked key place {
    <menus.MenuItem class="place" on.click={desk.make(Move { book, place })}>
      match place {
        :under(source) => "Copied from {desk.screen_name_of(source)} "
        :beside(sibling) => "Shares a new lost source with {desk.screen_name_of(sibling)} "
      }
      <Difference changes={forecast.difference()}/>
    </menus.MenuItem>
  }
  if @ranked.is_empty() {
    <menus.MenuItem disabled>"Everything else descends from it"</menus.MenuItem>
  }
}

fn kin_text(book: Book) -> Text {
  source = desk.stemma.source_of(book).map(it => desk.screen_name_of(it)) else ""
  var text = match book {
    :archetype => "The lost archetype, from which all the others descend."
    :lost(_) => "A lost copy of {source}."
    :surviving(_) => "A surviving copy of {source}."
  }

  copies = desk.stemma.copies_of(book).map(it => desk.screen_name_of(it))
  if not copies.is_empty() { text.add(" The source of {listed(copies)}.") }
  lent = desk.stemma.second_links.filter(link => link.source == book)
  borrowers = lent.map(link => desk.screen_name_of(link.book))
  if not borrowers.is_empty() { text.add(" The second source of {listed(borrowers)}.") }
  text
}

fn add_above(book: Book) {
  added = desk.stemma.next_lost()
  desk.rearrange(it => it.insert_above(added, book))
  focus.show_book(added)
}

fn add_below(book: Book) {
  added = desk.stemma.next_lost()
  desk.rearrange(it => it.add(added, book))
  focus.show_book(added)
}

fn remove(book: Book) {
  source = desk.stemma.source_of(book) else return
  desk.rearrange(it => it.remove(book))
  focus.show_book(source)
}
