// The column beside the tree.
import widgets/tabs
import ../desk
import ../drag
import ../focus { Tab }
import ./book_panel { BookPanel }
import ./clues_panel { CluesPanel }
import ./outcome { LastMove }
import ./passage_panel { PassagePanel }
import ./preview { Preview }

pub view Panel() {
  <aside class="panel" aria-label="Evidence">
    <tabs.Tabs
      id="evidence"
      aria-label="Evidence"
      items={Tab.all}
      selected={focus.tab}
      on.select={focus.open(value)}
    >
      view label(tab) { {tab.label} }
    </tabs.Tabs>
    <tabs.Panel id="evidence" class="body">
      match focus.tab {
        :clues => <CluesPanel/>
        :passage => <PassagePanel/>
        :book => <BookPanel/>
      }
    </tabs.Panel>
    if desk.last_move is some(outcome) { <LastMove outcome={outcome}/> }
    if drag.carried is some(book) { <Preview carried={book}/> }
  </aside>
}
