// The tables under the pictures.
import widgets/tabs

import ./match_table { MatchTable }
import ./queue_table { QueueTable }
import ./report { Days, Hours, Modes, Regions }

table Sheet | label: Str {
  waiting   | "Waiting"
  matches   | "Matches"
  hours     | "Hours"
  days      | "Days"
  regions   | "Regions"
  modes     | "Modes"
}

// This outlasts the panel, which goes while a game runs up.
var sheet = Sheet.waiting

pub view Details() {
  <section class="panel details" aria-label="Details">
    <tabs.Tabs
      id="details"
      aria-label="Tables"
      items={Sheet.all}
      selected={@sheet}
      on.select={@sheet = value}
    >
      view label(item) { {item.label} }
    </tabs.Tabs>
    <tabs.Panel id="details" class="stack">
      match @sheet {
        :waiting => <QueueTable/>
        :matches => <MatchTable/>
        :hours => <Hours/>
        :days => <Days/>
        :regions => <Regions/>
        :modes => <Modes/>
      }
    </tabs.Panel>
  </section>
}
