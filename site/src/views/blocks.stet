// The appointments and sessions on the calendar.
import icons { Icon }
import ../rules/spans { Span }
import ../rules/work { Session, Status }
import ../state/clock
import ../state/dialogs
import ../state/gesture
import ../state/keys
import ../state/store
import ../wording

// A block this long has room for two lines of title.
const tall_minutes = 90

pub view AppointmentBlock(index: Int, span: Span) {
  appointment = store.planner.timetable.appointments.get(index) else return

  <button
    class="plain block appointment"
    class.tall={span.minutes() >= tall_minutes}
    aria-label="{appointment.title}, {wording.when(span, clock.today)}"
    on.click={dialogs.open(:appointment(appointment, span.start))}
  >
    <strong>{appointment.title}</strong>
    <small>{wording.range(span)}</small>
  </button>
}

pub view SessionBlock(id: Int) {
  session = store.planner.sessions.get(id) else return
  assignment = store.planner.assignments[session.assignment]
  status = session.status(clock.now)

  <button
    id="session-{id}"
    class="plain block session"
    class.tall={session.span.minutes() >= tall_minutes}
    data-color={assignment.color}
    data-status={status}
    aria-label="{assignment.title}, {wording.when(session.span, clock.today)}, {status.label}"
    class.movable={session.is_planned()}
    class.held={gesture.placement is some(placement) and placement.moving == id}
    on.click={dialogs.open(:session(id))}
    on.keydown={keys.press_on_session(id, event)}
    on.pointerdown={pick_up(id, session, event)}
  >
    <strong>{assignment.title}</strong>
    <small><StatusIcon status={status}/>{caption(session, status)}</small>
    if session.is_planned() and session.span.start >= clock.now {
      <span class="stretch" on.pointerdown={pick_up_end(id, event)}></span>
    }
  </button>
}

fn pick_up(id: Int, session: Session, event: PointerEvent) {
  if not session.is_planned() { return }
  minutes = session.span.minutes()
  grip = (F64(minutes) * event.y / event.height).to_int_clamped(0, minutes)
  gesture.begin(:session(id, grip), event)
}

fn pick_up_end(id: Int, event: PointerEvent) {
  event.stop_propagation()
  gesture.begin(:end_of_session(id), event)
}

view StatusIcon(status: Status) {
  match status {
    :pinned | :penciled => {}
    :unmarked => <Icon name={icons.circle_question_mark}/>
    :done => <Icon name={icons.check}/>
    :partly_done => <Icon name={icons.contrast}/>
    :missed => <Icon name={icons.x}/>
  }
}

fn caption(session: Session, status: Status) -> Text {
  worked = session.worked else return wording.range(session.span)
  if status is :missed { "missed" } else { "{wording.length(worked)} done" }
}
