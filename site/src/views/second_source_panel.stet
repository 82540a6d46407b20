// The part of a book's panel that draws, changes and removes its second source.
import icons { Icon }
import widgets/menus
import ../desk
import ../rules/forecast { forecast_second_sources }
import ../rules/stemma { Book, most_second_links }
import ./outcome { Chips, Difference }

pub view SecondSourcePanel(book: Book) {
  <h3>"Second source"</h3>
  if desk.stemma.second_source_of(book) is some(source) {
    <Drawn book={book} source={source}/>
  } else if desk.stemma.has_room_for(book) {
    <div class="actions"><OfferMenu book={book} title="Add a second source"/></div>
  } else {
    <NoRoom/>
  }
}

pub view NoRoom() {
  <p class="no-room">
    "A tree may have {most_second_links} second sources, and this one has them all. Remove one to draw another."
  </p>
}

view Drawn(book: Book, source: Book) {
  live saving = desk.cost_of(it => it.drop_second_source(book))
  live at = desk.evidence.tree.number_of(book)
  live answers =
    List.filled_by(desk.collation.passages.size, passage => desk.evidence.borrowed(passage, @at))
  live borrowed = desk.evidence.passages_where(passage => @answers[passage] is :yes)
  live uncertain = desk.evidence.passages_where(passage => @answers[passage] is :uncertain)

  <p class="saving">
    "Its second source is {desk.screen_name_of(source)}. The link saves {@saving.with_noun("change", "changes")}."
  </p>
  <div class="passages certain"><span>"Borrowed"</span> <Chips passages={@borrowed}/></div>
  if not @uncertain.is_empty() {
    <div class="passages uncertain"><span>"Uncertain"</span> <Chips passages={@uncertain}/></div>
  }
  <div class="actions">
    <OfferMenu book={book} title="Change the second source"/>
    <button class="small" on.click={desk.rearrange(it => it.drop_second_source(book))}>
      "Remove the link"
    </button>
  </div>
}

view OfferMenu(book: Book, title: Str) {
  <menus.Menu class="small" popup_class="places">
    view label() { {title} <Icon name={icons.chevron_down}/> }
    <Offers book={book}/>
  </menus.Menu>
}

view Offers(book: Book) {
  live ranked = forecast_second_sources(desk.evidence, desk.stemma, book)

  for (source, forecast) in @ranked key source {
    <menus.MenuItem
      class="offer"
      on.click={desk.rearrange(it => it.set_second_source(book, source))}
    >
      "{desk.screen_name_of(source)} " <Difference changes={forecast.difference()}/>
    </menus.MenuItem>
  }
  if @ranked.is_empty() {
    <menus.MenuItem disabled>"Every other book is its source, or descends from it"</menus.MenuItem>
  }
}
