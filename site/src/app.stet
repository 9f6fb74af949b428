// A planner that cuts assignments into sessions between appointments.
import ./views/calendar { Calendar }

view Page() {
  <div class="app">
    <main>
      <div class="middle"><Calendar/></div>
    </main>
  </div>
}
