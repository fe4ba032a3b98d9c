// Arranges the panels round the page.
import widgets/tabs

import ../state/panels { Panel }
import ./poem_panel { PoemPanel }
import ./wish_panel { WishPanel }
import ./words_panel { WordsPanel }

pub view Panels() {
  if panels.is_wide {
    <aside class="side find-side" aria-label="Finding words"><WishPanel/><WordsPanel/></aside>
    <aside class="side poem-side" aria-label="The poem"><PoemPanel/></aside>
  } else {
    <aside class="dock">
      <tabs.Tabs
        id="panels"
        aria-label="Panels"
        items={Panel.all}
        selected={panels.shown}
        on.select={panels.show(value)}
      >
        view label(panel) { {panel.title} }
      </tabs.Tabs>
      <tabs.Panel id="panels" class="side">
        match panels.shown {
          :poem => <PoemPanel/>
          :wish => <WishPanel/>
          :words => <WordsPanel/>
        }
      </tabs.Panel>
    </aside>
  }
}
