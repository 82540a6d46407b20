// The column beside the tree.
import widgets/tabs
import ../focus { Tab }
import ./passage_panel { PassagePanel }

pub view Panel() {
  <aside class="panel" aria-label="Evidence">
    <tabs.Tabs
      id="evidence"
      aria-label="Evidence"
      items={Tab.all}
      selected={focus.tab}
      on.select={focus.open(value)}
    >
      view label(tab) { {tab.label} }
    </tabs.Tabs>
    <tabs.Panel id="evidence" class="body">
      match focus.tab {
        :clues => {}
        :passage => <PassagePanel/>
      }
    </tabs.Panel>
  </aside>
}
