// The days, side by side.
import icons { Icon }
import locale
import ../rules/agenda
import ../rules/outlook { Outlook }
import ../rules/spans { Span, clock_time_of, date_of, day_of, midnight }
import ../state/clock
import ../state/dialogs
import ../state/gesture
import ../state/store
import ../state/week
import ../wording
import ./blocks { AppointmentBlock, SessionBlock }
import ./drag_feedback { Landing }

pub view Calendar() {
  <section class="calendar" aria-label="Calendar">
    <Navigation/>
    <div class="headings">
      for day in week.days { <DayHeading day={day}/> }
    </div>
    <div class="grid">
      <div class="ruler" aria-hidden="true">
        for hour in week.hours.from / 60..week.hours.to / 60 {
          <div><span>{wording.clock(hour * 60)}</span></div>
        }
      </div>
      <div id="days">
        for day in week.days { <DayColumn day={day}/> }
      </div>
    </div>
  </section>
}

view Navigation() {
  first = date_of(week.days[0])
  last = date_of(week.days[week.days.size - 1])

  <header>
    <h2>"{locale.date(first, :month_and_day)} – {locale.date(last)}"</h2>
    <ul class="legend" data-color="blue" aria-label="Legend">
      <li><i class="pinned"></i>"Placed by you"</li>
      <li><i class="penciled"></i>"Penciled in"</li>
    </ul>
    <button class="ghost icon small" aria-label="Earlier days" on.click={week.turn(-1)}>
      <Icon name={icons.chevron_left}/>
    </button>
    <button class="small" on.click={week.show_today()}>"Today"</button>
    <button class="ghost icon small" aria-label="Later days" on.click={week.turn(1)}>
      <Icon name={icons.chevron_right}/>
    </button>
  </header>
}

view DayHeading(day: Int) {
  <div class="heading" class.today={day == clock.today}>
    if day < clock.today {
      <h3><DayName day={day}/></h3>
      <small>"past"</small>
    } else {
      <h3>
        <button
          class="plain"
          aria-label="{wording.weekday(day)} {date_of(day).day}, set its limit"
          on.click={dialogs.open(:date_limit(day))}
        >
          <DayName day={day}/><Icon name={icons.chevron_down}/>
        </button>
      </h3>
      <DayFigure day={day}/>
      if store.planner.timetable.date_limits.get(day) is some(own) {
        <p class="own">
          if own.minutes is none { "No limit" } else { "Own limit" }
        </p>
      }
    }
    for outlook in due_on(day) {
      names = locale.list(outlook.titles)
      <p
        class="flag"
        class.short={outlook.missing > 0}
        data-tip="{names}, due at {wording.clock(outlook.due)}"
      >
        <Icon name={icons.flag}/><span class="sr-only">"Due: "</span>{names}
      </p>
    }
  </div>
}

view DayName(day: Int) {
  "{wording.weekday(day)} "
  <b>"{date_of(day).day}"</b>
}

// A day's load against its limit, or with no limit, its open time.
view DayFigure(day: Int) {
  live open = agenda.open_minutes(store.planner, day, clock.now)
  live load = store.planner.load(day)

  match store.planner.timetable.limit_on(day) {
    none => <small>"{wording.length(@open)} open"</small>
    some(limit) if @load > limit => <small class="over">
      "{wording.length(@load - limit)} over {wording.length(limit)}"
    </small>
    some(limit) => <small>"{wording.length(@load)} of {wording.length(limit)}"</small>
  }
}

view DayColumn(day: Int) {
  <div
    class="day"
    role="group"
    aria-label={locale.date(date_of(day), :full)}
    on.dblclick={add_appointment(day, event)}
  >
    if store.planner.timetable.study_span(day) is some(study) and study.end > clock.now {
      <Slot span={Span { ..study, start: max(study.start, clock.now) }} class="study-hours"></Slot>
    }
    for block in agenda.blocks_on(store.planner, day) { <Entry block={block}/> }
    for outlook in due_on(day) { <DeadlineLine outlook={outlook}/> }
    if week.hours.on(day).has(clock.now) {
      <div class="now" style.top="{percent_down(clock.now)}%"></div>
    }
    <DragOverlay day={day}/>
  </div>
}

fn add_appointment(day: Int, event: PointerEvent) {
  if not event.target_is_self { return }
  half_hour = week.time_at(event.y / event.height) / 30 * 30
  dialogs.open(:appointment(none, midnight(day) + half_hour))
}

fn due_on(day: Int) -> List<Outlook> { store.outlooks.filter(it => day_of(it.due) == day) }

view Entry(block: agenda.Block) {
  <Slot span={block.span} lane={block.lane} lanes={block.lanes} class="entry">
    match block.entry {
      :appointment(index) => <AppointmentBlock index={index} span={block.span}/>
      :session(id) => <SessionBlock id={id}/>
    }
  </Slot>
}

view DeadlineLine(outlook: Outlook) {
  <div class="due" class.short={outlook.missing > 0} style.top="{percent_down(outlook.due)}%">
    <span><Icon name={icons.flag}/></span>
  </div>
}

// Fades the time after the dragged work's deadline, and shows where it would land.
view DragOverlay(day: Int) {
  if gesture.assignment is some(assignment) and day_of(assignment.due) <= day {
    <div class="too-late" style.top="{percent_down(max(assignment.due, midnight(day)))}%"></div>
  }
  if gesture.placement is some(placement) and day_of(placement.span.start) == day {
    <Slot span={placement.span} class="aim"><Landing span={placement.span}/></Slot>
  }
}

// A box that covers a span of its day.
view Slot(span: Span, lane: Int = 0, lanes: Int = 1, children: view(), ...div) {
  <div
    class="slot"
    style.top="{percent_down(span.start)}%"
    style.height="{percent_of_day(span.minutes())}%"
    style.left="{100.0 * F64(lane) / F64(lanes)}%"
    style.width="{100.0 / F64(lanes)}%"
    ...
  >
    children()
  </div>
}

fn percent_of_day(minutes: Int) -> F64 {
  100.0 * F64(minutes) / F64(week.hours.to - week.hours.from)
}

// A deadline in the night is drawn at the nearest edge.
fn percent_down(minute: Int) -> F64 {
  percent_of_day(clock_time_of(minute) - week.hours.from).clamp(0.0, 100.0)
}
