// The to-do list.
import icons { Icon }
import ../rules/aiming
import ../rules/work { Progress }
import ../state/clock
import ../state/commands
import ../state/dialogs
import ../state/gesture
import ../state/store
import ../wording

pub view Assignments() {
  live ids = store.planner.by_deadline().sorted_by(id => store.planner.is_finished(id))

  <section class="assignments" id="assignments" aria-label="Assignments">
    <header>
      <h2>"Assignments"</h2>
      <button class="small" aria-label="Add assignment" on.click={dialogs.open(:assignment(none))}>
        <Icon name={icons.plus}/>"Add"
      </button>
    </header>
    if @ids.is_empty() {
      <p class="hint">"Add what you have to do, with a guess at how long it will take."</p>
    } else {
      <p class="hint">"Drag one into a gap to plan a session."</p>
    }
    <ul tabindex="-1">
      for id in @ids { <Card id={id}/> }
    </ul>
  </section>
}

view Card(id: Int) {
  assignment = store.planner.assignments.get(id) else return
  progress = store.planner.progress(id)

  <li
    class="assignment"
    class.finished={progress.remaining() == 0}
    data-color={assignment.color}
    on.pointerdown={gesture.begin(:assignment(id), event)}
  >
    <div class="title">
      <h3>{assignment.title}</h3>
      <CardButtons id={id} title={assignment.title} progress={progress}/>
    </div>
    <p class="facts">"Due {wording.moment(assignment.due, clock.today)}"</p>
    <p class="facts">
      <span class="estimate">{wording.length(assignment.estimate)}</span>
      ", in sittings of {wording.length(assignment.shortest_sitting)} or more"
    </p>
    <Shares progress={progress}/>
  </li>
}

view CardButtons(id: Int, title: Str, progress: Progress) {
  if progress.unplanned > 0 {
    <button
      class="ghost icon small"
      aria-label="Plan {title}"
      data-tip="Plan a session"
      on.click={dialogs.open(:placement(aiming.suggest(store.planner, id, clock.now)))}
    >
      <Icon name={icons.calendar_clock}/>
    </button>
  }
  if progress.remaining() > 0 {
    // The second half of a double click would finish the card that moves up into this place.
    <button
      class="ghost icon small"
      aria-label="Finish {title}"
      data-tip="Mark it all as done"
      on.click={if event.click_count < 2 { commands.finish(id) }}
    >
      <Icon name={icons.check}/>
    </button>
  }
  <button
    class="ghost icon small"
    aria-label="Edit {title}"
    data-tip="Edit"
    on.click={dialogs.open(:assignment(id))}
  >
    <Icon name={icons.pencil}/>
  </button>
}

view Shares(progress: Progress) {
  <div class="bar" aria-hidden="true">
    <i class="done" style.flex-grow={progress.done}></i>
    <i class="planned" style.flex-grow={progress.planned}></i>
    <i class="unplanned" style.flex-grow={progress.unplanned}></i>
  </div>
  <div class="shares">
    <p><b>{wording.length(progress.done)}</b>" done"</p>
    <p><b>{wording.length(progress.planned)}</b>" planned"</p>
    <p><b>{wording.length(progress.unplanned)}</b>" unplanned"</p>
  </div>
}
