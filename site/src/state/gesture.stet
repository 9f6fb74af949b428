// A drag in progress. Nothing changes until the drop, so there's nothing for a cancel to undo.
import browser
import page
import extra/sortable/dragging { Point }
import ../rules/aiming { Held }
import ../rules/planner { Placement }
import ../rules/spans { Minute, day_of, midnight }
import ./clock
import ./commands
import ./store
import ./week

// How far a resting finger may stray. A quarter of an hour is some ten pixels on a phone.
const stray_pixels = 6.0

pub type Target = calendar(Minute) | list | nowhere

pub var held: Held? = none
pub var target = Target.nowhere

// Where the finger or pen landed. It's none for a mouse.
var touched_at: Point? = none

live drag = dragging.drag<Held>(
  on.lift: lift(value),
  on.follow: follow(),
  on.drop: drop(),
  on.cancel: @held = none,
)

pub live pointer = @drag.pointer

pub live placement: Placement? = if @held is some(held) and @target is :calendar(minute) {
  aiming.aim(store.planner, held, minute, clock.now)
} else {
  none
}

pub live refusal = if @placement is some(placement) {
  store.planner.refusal(placement, clock.now)
} else {
  none
}

pub live squeezed = if @placement is some(placement) {
  aiming.squeezed_by(store.planner, placement, clock.now)
} else {
  none
}

pub live assignment = if @held is some(held) { held.assignment_in(store.planner) } else { none }

pub fn begin(thing: Held, event: PointerEvent) {
  if not @drag.begin(thing, event.handle) { return }
  is_touch = event.touch or event.pen
  @touched_at = if is_touch { Point { x: event.client_x, y: event.client_y } } else { none }
}

pub fn cancel() {
  @drag.stop()
  @held = none
}

fn lift(thing: Held) {
  // Without this, a drag that ends over the thing itself would also click it.
  if document.query_selector("#days")?.as<HTMLElement>() is some(days) { @drag.capture_in(days) }
  @held = thing
  follow()
}

fn follow() {
  @target = if is_where_it_landed() {
    :nowhere
  } else if minute_under_pointer() is some(minute) {
    :calendar(minute)
  } else if place_in("#assignments") is some((x, y)) and is_inside(x, y) {
    :list
  } else {
    :nowhere
  }
}

// A finger or a pen lifts a thing just by resting on it, so a slow tap ends in a drop too.
fn is_where_it_landed() -> Bool {
  landed = @touched_at else return false
  (@pointer.x - landed.x).hypot(@pointer.y - landed.y) <= stray_pixels
}

fn minute_under_pointer() -> Minute? {
  (across, down) = try place_in("#days")
  time = week.time_at(down)

  // A stretch stays in its own day, wherever the pointer strays.
  if @held is some(:end_of_session(id)) {
    return midnight(day_of((try store.planner.sessions.get(id)).span.start)) + time
  }

  if not is_inside(across, down) { return none }
  column = (across * F64(week.days.size)).floor().to_int_clamped(0, week.days.size - 1)
  midnight(week.days[column]) + time
}

// Returns how far across and down an element the pointer is, as fractions of its size.
fn place_in(selector: Str) -> (F64, F64)? {
  box = try page.rect(selector)
  ((@pointer.x - box.x) / box.width, (@pointer.y - box.y) / box.height)
}

fn is_inside(across: F64, down: F64) -> Bool { 0.0 <= across < 1.0 and 0.0 <= down < 1.0 }

fn drop() {
  follow()
  if @placement is some(placement) {
    commands.place(placement) catch refusal { commands.report(refusal) }
  } else if @held is some(:session(id, _)) and @target is :list {
    commands.remove_session(id)
  }

  @held = none
}
