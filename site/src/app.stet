// A planner that cuts assignments into sessions between appointments.
import widgets/dialog
import widgets/toasts
import widgets/tooltips
import ./views/assignments { Assignments }
import ./views/calendar { Calendar }
import ./views/deadlines { Deadlines, Warnings }
import ./views/marks { CheckIn }
import ./views/open_dialog { OpenDialog }
import ./views/top_bar { TopBar }

view Page() {
  <div class="app">
    <TopBar/>
    <main>
      <aside><Assignments/></aside>
      <div class="middle">
        <Warnings/>
        <CheckIn/>
        <Calendar/>
      </div>
      <aside><Deadlines/></aside>
    </main>
    <OpenDialog/>
    <dialog.ConfirmDialog/>
    <toasts.ToastList/>
    <tooltips.Tooltips/>
  </div>
}
