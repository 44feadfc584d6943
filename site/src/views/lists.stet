// The two tables under the trace.
import widgets/tabs
import ../desk
import ./call_list { CallList }
import ./ledger { Ledger }

type Listing = steps | calls

pub view Lists() {
  var shown = Listing.steps

  <section class="panel">
    <tabs.Tabs
      id="lists"
      aria-label="Lists"
      items={Listing.all}
      selected={@shown}
      on.select={@shown = value}
    >
      view label(listing) {
        match listing {
          :steps => "Steps in session {desk.session_index + 1}"
          :calls => "All alarms"
        }
      }
    </tabs.Tabs>
    <tabs.Panel id="lists" class="stack">
      match @shown {
        :steps => <Ledger/>
        :calls => <CallList/>
      }
    </tabs.Panel>
  </section>
}
