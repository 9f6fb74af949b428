// Each deadline's work against its free time, and the warnings that follow from them.
import icons { Icon }
import locale
import ../rules/outlook { Outlook }
import ../rules/warnings { Warning }
import ../rules/work { Assignment }
import ../state/clock
import ../state/store
import ../wording

pub view Deadlines() {
  <section class="deadlines" aria-label="Deadlines">
    <h2>"Deadlines"</h2>
    if store.outlooks.is_empty() {
      <p class="hint">"Nothing is due. Your free hours are your own."</p>
    } else {
      <p class="hint">"Each counts all the work due by then."</p>
    }
    <ol>
      for outlook in store.outlooks { <Deadline outlook={outlook}/> }
    </ol>
  </section>
}

view Deadline(outlook: Outlook) {
  scale = max(max(outlook.work, outlook.free), 1)

  <li class="deadline" class.short={outlook.missing > 0}>
    <header>
      <h3>{locale.list(outlook.titles)}</h3>
      <strong class="verdict">
        if outlook.missing > 0 {
          "{wording.length(outlook.missing)} short"
        } else {
          "{wording.length(outlook.free - outlook.work)} spare"
        }
      </strong>
    </header>
    <p class="date">{wording.moment(outlook.due, clock.today)}</p>
    <Measure label="Work" minutes={outlook.work} scale={scale} class="work"/>
    <Measure label="Free" minutes={outlook.free} scale={scale} class="free"/>
  </li>
}

view Measure(label: Str, minutes: Int, scale: Int, ...p) {
  <p class="measure" ...>
    <span>"{label} "</span>
    <i style.width="{100.0 * F64(minutes) / F64(scale)}%"></i>
    <b>{wording.length(minutes)}</b>
  </p>
}

pub view Warnings() {
  live about_gaps = warnings.gap_warnings(store.planner, clock.now)
  live in_order = warnings.in_order(store.outlooks, @about_gaps, clock.now)
  live short_titles = store.outlooks.filter(it => it.missing > 0).flat_map(it => it.titles)
  live gap_titles = @about_gaps.map(((assignment, _)) => assignment.title)

  // This announcement leaves out the minutes, which can change as each one passes.
  <p class="sr-only" role="alert">
    if not @short_titles.is_empty() { "There isn't enough time for {locale.list(@short_titles)}. " }
    if not @gap_titles.is_empty() { "Filling can't place all of {locale.list(@gap_titles)}." }
  </p>
  if not @in_order.is_empty() { <WarningList all={@in_order}/> }
}

view WarningList(all: [Warning]) {
  <section aria-label="Warnings">
    if all.size > 2 { <p class="count">"{all.size} warnings"</p> }
    // The list takes the focus so that the keys can scroll it.
    <div class="warnings" role="group" aria-label="List of warnings" tabindex="0">
      for i, warning in all key i {
        match warning {
          :shortage(short) => <Shortage outlook={short}/>
          :gaps(assignment, minutes) => <Gaps assignment={assignment} minutes={minutes}/>
        }
      }
    </div>
  </section>
}

view Gaps(assignment: Assignment, minutes: Int) {
  sitting = wording.length(assignment.shortest_sitting)
  deadline = copy store.outlooks.first_where(it => it.due == assignment.due)

  <p class="gaps">
    <Icon name={icons.scissors}/>
    <span>
      <b>"Filling can't place {minutes.with_noun("minute", "minutes")} of {assignment.title}. "</b>
      if deadline is some(it) and it.missing > 0 {
        "Time is short, and some gaps are too short for {sitting} sittings."
      } else {
        "There's time, but the gaps left for it are too short for {sitting} sittings."
      }
      if deadline is some(it) { <HeldBack outlook={it}/> }
    </span>
  </p>
}

view Shortage(outlook: Outlook) {
  names = locale.list(outlook.titles)
  due = wording.moment(outlook.due, clock.today)
  missing = outlook.missing.with_noun("minute", "minutes")
  (work, free) = (wording.length(outlook.work), wording.length(outlook.free))

  <p class="shortage">
    <Icon name={icons.triangle_alert}/>
    <span>
      <b>"{missing} short for {names}, due {due}. "</b>
      if outlook.due <= clock.now {
        "That has passed, so move the deadline or finish the work."
      } else if outlook.has_earlier_work {
        "You have {work} of work, counting what's due earlier, and {free} free."
      } else {
        "You have {work} of work and {free} free."
      }
      <HeldBack outlook={outlook}/>
    </span>
  </p>
}

view HeldBack(outlook: Outlook) {
  if outlook.held_back > 0 {
    " Your daily limits hold back {wording.length(outlook.held_back)}."
  }
}
