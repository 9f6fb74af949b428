// A planner that cuts assignments into sessions between appointments.
import widgets/dialog
import widgets/toasts
import widgets/tooltips
import ./state/gesture
import ./state/keys
import ./views/assignments { Assignments }
import ./views/calendar { Calendar }
import ./views/deadlines { Deadlines, Warnings }
import ./views/drag_feedback { DragLabel }
import ./views/marks { CheckIn }
import ./views/open_dialog { OpenDialog }
import ./views/top_bar { TopBar }

view Page() {
  <div
    class="app"
    class.dragging={gesture.held is not none}
    on.keydown={keys.press(event)}
    on.touchmove={if gesture.held is not none { event.prevent_default() }}
  >
    <TopBar/>
    <main>
      <aside><Assignments/></aside>
      <div class="middle">
        <Warnings/>
        <CheckIn/>
        <Calendar/>
      </div>
      <aside><Deadlines/></aside>
    </main>
    <DragLabel/>
    <OpenDialog/>
    <dialog.ConfirmDialog/>
    <toasts.ToastList/>
    <tooltips.Tooltips/>
  </div>
}
