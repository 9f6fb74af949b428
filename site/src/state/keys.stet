// The keyboard.
import widgets/shortcuts { Command }
import ../rules/aiming { snap_minutes }
import ../rules/planner { Placement }
import ../rules/spans { Span, minutes_a_day }
import ./commands
import ./dialogs
import ./gesture
import ./store
import ./week

pub type Action = fill | add | today | earlier | later | undo | redo | help

pub const all: List<Command<Action>> = [
  Command { id: :fill, label: "Fill the rest", keys: "f" },
  Command { id: :add, label: "Add an assignment", keys: "n" },
  Command { id: :today, label: "Go to today", keys: "t" },
  Command { id: :earlier, label: "Earlier days", keys: "[" },
  Command { id: :later, label: "Later days", keys: "]" },
  Command { id: :undo, label: "Undo", keys: "mod+z" },
  Command { id: :redo, label: "Redo", keys: "mod+shift+z" },
  Command { id: :help, label: "Help", keys: "?" },
]

var listener = shortcuts.Listener()

pub fn press(event: KeyEvent) {
  if event.key == "Escape" { return gesture.cancel() }
  chosen = @listener.press(event, all) else return
  gesture.cancel()
  match chosen {
    :fill => commands.fill()
    :add => dialogs.open(:assignment(none))
    :today => week.show_today()
    :earlier => week.turn(-1)
    :later => week.turn(1)
    :undo => store.undo()
    :redo => store.redo()
    :help => dialogs.open(:help)
  }
}

pub fn press_on_session(id: Int, event: KeyEvent) {
  session = store.planner.sessions.get(id) else return
  if event.ctrl or event.meta or event.alt or not session.is_planned() { return }
  match (event.key, event.shift) {
    ("ArrowUp", false) => nudge(id, later: -snap_minutes)
    ("ArrowDown", false) => nudge(id, later: snap_minutes)
    ("ArrowLeft", false) => nudge(id, later: -minutes_a_day)
    ("ArrowRight", false) => nudge(id, later: minutes_a_day)
    ("ArrowUp", true) => nudge(id, longer: -snap_minutes)
    ("ArrowDown", true) => nudge(id, longer: snap_minutes)
    ("Delete" | "Backspace", false) => commands.remove_session(id)
    else => return
  }

  event.prevent_default()
}

fn nudge(id: Int, later: Int = 0, longer: Int = 0) {
  session = store.planner.sessions[id]
  minutes = session.span.minutes() + longer
  if minutes <= 0 { return }

  span = Span.lasting(session.span.start + later, minutes)
  placement = Placement { assignment: session.assignment, span, moving: id }
  commands.place(placement) catch refusal { commands.report(refusal) }

  // In another day's column the session is a new element.
  Window.focus("session-{id}")
}
