// The plan for this year, as the console has proposed it and the curator has revised it.
import ../pace
import ../revisions
import ../session
import ./arctic_plan { ArcticPlan }
import ./briefing { Briefing }
import ./field_plan { FieldPlan }
import ./lab_plan { LabPlan }
import ./outage_alarm { OutageAlarm }
import ./request_desk { RequestDesk }

// A dialog that was opened for one year's plan doesn't carry over to the next.
pub view YearPlan() {
  <div class="year-plan" key={session.year} on.click={pace.pause_for_revision()}>
    <Briefing/>
    if session.outage is some(failure) { <OutageAlarm failure={failure}/> }
    <FieldPlan/>
    <RequestDesk/>
    <LabPlan/>
    <ArcticPlan/>
    <footer class="row">
      <button on.click={revisions.fill_gaps()}>"Let the console fill the gaps"</button>
      <button class="ghost" on.click={revisions.restore_proposal()}>
        "Go back to its proposal"
      </button>
      <button class="ghost" on.click={revisions.clear_plan()}>"Clear the plan"</button>
    </footer>
  </div>
}
