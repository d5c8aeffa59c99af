// The tabs under the picture of the collection.
import widgets/tabs
import ../desk { Tab }
import ../session
import ./freezers { Freezers }
import ./handover { Handover }
import ./register { Register }
import ./year_plan { YearPlan }
import ./yearbook { Yearbook }

pub view Workbench() {
  <div class="workbench">
    <tabs.Tabs
      id="bench"
      aria-label="The console"
      items={Tab.all}
      selected={desk.tab}
      on.select={desk.show(value)}
    >
      view label(tab) { {tab.label} }
    </tabs.Tabs>
    <tabs.Panel id="bench" class="panel">
      match desk.tab {
        :plan => if session.is_over { <Handover/> } else { <YearPlan/> }
        :yearbook => <Yearbook/>
        :freezers => <Freezers/>
        :register => <Register/>
      }
    </tabs.Panel>
  </div>
}
