// A seed bank's console. The rules are in rules/, the saved game is in session.stet, and each part
// of the screen has a file in views/.
import widgets/dialog
import widgets/toasts
import widgets/tooltips
import ./views/field_plan { FieldPlan }
import ./views/horizon { Horizon }
import ./views/inspector { Inspector }
import ./views/lab_plan { LabPlan }
import ./views/masthead { Masthead }
import ./views/request_desk { RequestDesk }

view Page() {
  <div class="console">
    <Masthead/>
    <div class="desk">
      <main>
        <Horizon/>
        <FieldPlan/>
        <RequestDesk/>
        <LabPlan/>
      </main>
      <Inspector/>
    </div>
    <dialog.ConfirmDialog/>
    <toasts.ToastList/>
    <tooltips.Tooltips/>
  </div>
}
