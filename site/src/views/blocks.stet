// The appointments and sessions on the calendar.
import icons { Icon }
import ../rules/spans { Span }
import ../rules/timetable { Appointment }
import ../rules/work { Session, Status }
import ../state/clock
import ../state/dialogs
import ../state/store
import ../wording

// A block this long has room for two lines of title.
const tall_minutes = 90

pub view AppointmentBlock(appointment: Appointment, span: Span) {
  <button
    class="plain block appointment"
    class.tall={span.minutes() >= tall_minutes}
    aria-label="{appointment.title}, {wording.when(span, clock.today)}"
    on.click={dialogs.open(:appointment(appointment, span.start))}
  >
    <strong>{appointment.title}</strong>
    <small>{wording.range(span)}</small>
  </button>
}

pub view SessionBlock(id: Int) {
  session = store.planner.sessions.get(id) else return
  assignment = store.planner.assignments[session.assignment]
  status = session.status(clock.now)

  <button
    id="session-{id}"
    class="plain block session"
    class.tall={session.span.minutes() >= tall_minutes}
    data-color={assignment.color}
    data-status={status}
    aria-label="{assignment.title}, {wording.when(session.span, clock.today)}, {status.label}"
    on.click={dialogs.open(:session(id))}
  >
    <strong>{assignment.title}</strong>
    <small><StatusIcon status={status}/>{caption(session, status)}</small>
  </button>
}

view StatusIcon(status: Status) {
  match status {
    :pinned | :penciled => {}
    :unmarked => <Icon name={icons.circle_question_mark}/>
    :done => <Icon name={icons.check}/>
    :partly_done => <Icon name={icons.contrast}/>
    :missed => <Icon name={icons.x}/>
  }
}

fn caption(session: Session, status: Status) -> Text {
  worked = session.worked else return wording.range(session.span)
  if status is :missed { "missed" } else { "{wording.length(worked)} done" }
}
