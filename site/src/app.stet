// A planner that cuts assignments into sessions between appointments.
import ./views/assignments { Assignments }
import ./views/calendar { Calendar }
import ./views/deadlines { Deadlines, Warnings }

view Page() {
  <div class="app">
    <main>
      <aside><Assignments/></aside>
      <div class="middle">
        <Warnings/>
        <Calendar/>
      </div>
      <aside><Deadlines/></aside>
    </main>
  </div>
}
