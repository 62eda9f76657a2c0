// The legend and the settings, which stay in sight beside the tickets.
import widgets/tabs
import ./legend { Legend }
import ./settings { ShelfPanel, TolerancePanel }
import ./words_panel { WordsPanel }

table Panel  | label: Str {
  legend     | "Legend"
  words      | "Words"
  shelf      | "Shelf"
  tolerances | "Tolerances"
}

var shown = Panel.legend

pub fn open_to_teach(word: Str) {
  @shown = :words
  words_panel.fill_in(word)
}

pub view Sidebar() {
  // A field here keeps its keys, so that Ctrl+Z there doesn't undo work on a ticket.
  <aside id="sidebar" on.keydown={if event.in_text_field { event.stop_propagation() }}>
    <tabs.Tabs
      id="panels"
      aria-label="Legend and settings"
      items={Panel.all}
      selected={@shown}
      on.select={@shown = value}
    >
      view label(panel) { {panel.label} }
    </tabs.Tabs>
    <tabs.Panel id="panels">
      match @shown {
        :legend => <Legend/>
        :words => <WordsPanel/>
        :shelf => <ShelfPanel/>
        :tolerances => <TolerancePanel/>
      }
    </tabs.Panel>
  </aside>
}
