// Asking how a session went.
import icons { Icon }
import ../rules/planner { Placement }
import ../state/clock
import ../state/commands
import ../state/dialogs
import ../state/store
import ../wording
import ./fields { Problem }

// Asks about the oldest session that's over and hasn't been marked.
pub view CheckIn() {
  waiting = store.planner.waiting_for_marks(clock.now)
  id = waiting.first() else return
  session = store.planner.sessions[id]
  assignment = store.planner.assignments[session.assignment]

  <section class="check-in" aria-label="Check in" data-color={assignment.color}>
    <p>
      <b>"How did {assignment.title} go {wording.when(session.span, clock.today)}? "</b>
      <small>
        "Until you say, the deadlines count it as done."
        if waiting.size > 1 { " {waiting.size - 1} more to mark." }
      </small>
    </p>
    <MarkButtons
      minutes={session.span.minutes()}
      on.mark={commands.mark(id, value) catch refusal { commands.report(refusal) }}
    />
  </section>
}

view MarkButtons(minutes: Int, on.mark: Int) {
  // The second half of a double click would mark whichever session came next.
  fn mark(worked: Int, event: PointerEvent) {
    if event.click_count < 2 { on.mark(worked) }
  }

  <div class="marks">
    <button on.click={mark(minutes, event)}><Icon name={icons.check}/>"Done"</button>
    <button on.click={mark(minutes / 2, event)}><Icon name={icons.contrast}/>"Half done"</button>
    <button on.click={mark(0, event)}><Icon name={icons.x}/>"Missed"</button>
  </div>
}

fn minutes_marked(id: Int) -> Int? {
  session = try store.planner.sessions.get(id)
  if session.is_planned() { none } else { store.planner.accounted_for(session) }
}

pub view SessionDetails(id: Int) {
  var worked: Int? = minutes_marked(id)

  fn mark(minutes: Int) { dialogs.submit(() => commands.mark(id, minutes)) }

  fn remove() { dialogs.submit(() => commands.remove_session(id)) }

  session = store.planner.sessions.get(id) else return
  assignment = store.planner.assignments[session.assignment]
  minutes = session.planned_length()

  <div class="stack details" data-color={assignment.color}>
    <hgroup>
      <h2 id="dialog-title" tabindex="-1" autofocus>{assignment.title}</h2>
      <p>
        "{wording.length(session.span.minutes())} · {wording.when(session.span, clock.today)} · {session.status(clock.now).label}"
      </p>
      if session.freed > 0 {
        <p>"Marks go by the {wording.length(minutes)} that was planned."</p>
      }
    </hgroup>
    <MarkButtons minutes={minutes} on.mark={mark(value)}/>
    <form class="exactly" on.submit={mark(@worked else return)}>
      <label>
        "Or the minutes you worked"
        <input
          type="number"
          min="0"
          max={session.longest_mark(clock.now)}
          required
          value={edit @worked}
        />
      </label>
      <button>"Record"</button>
    </form>
    <Problem/>
    <footer>
      <button class="ghost apart" on.click={remove()}>"Remove"</button>
      if session.is_planned() {
        as_it_is = Placement { assignment: session.assignment, span: session.span, moving: id }
        <button on.click={dialogs.open(:placement(as_it_is))}>"Reschedule"</button>
      }
      <button on.click={dialogs.close()}>"Close"</button>
    </footer>
  </div>
}
