// The to-do list.
import ../rules/work { Progress }
import ../state/clock
import ../state/store
import ../wording

pub view Assignments() {
  live ids = store.planner.by_deadline().sorted_by(id => store.planner.is_finished(id))

  <section class="assignments" id="assignments" aria-label="Assignments">
    <header>
      <h2>"Assignments"</h2>
    </header>
    if @ids.is_empty() {
      <p class="hint">"Add what you have to do, with a guess at how long it will take."</p>
    }
    <ul tabindex="-1">
      for id in @ids { <Card id={id}/> }
    </ul>
  </section>
}

view Card(id: Int) {
  assignment = store.planner.assignments.get(id) else return
  progress = store.planner.progress(id)

  <li class="assignment" class.finished={progress.remaining() == 0} data-color={assignment.color}>
    <div class="title">
      <h3>{assignment.title}</h3>
      <span class="estimate">{wording.length(assignment.estimate)}</span>
    </div>
    <p class="facts">"Due {wording.moment(assignment.due, clock.today)}"</p>
    <Shares progress={progress}/>
  </li>
}

view Shares(progress: Progress) {
  <div class="bar" aria-hidden="true">
    <i class="done" style.flex-grow={progress.done}></i>
    <i class="planned" style.flex-grow={progress.planned}></i>
    <i class="unplanned" style.flex-grow={progress.unplanned}></i>
  </div>
  <div class="shares">
    <p><b>{wording.length(progress.done)}</b>" done"</p>
    <p><b>{wording.length(progress.planned)}</b>" planned"</p>
    <p><b>{wording.length(progress.unplanned)}</b>" unplanned"</p>
  </div>
}
