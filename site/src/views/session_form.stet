// Planning or moving a session without dragging.
import ../rules/drafts { SessionDraft }
import ../rules/planner { Placement }
import ../state/clock
import ../state/commands
import ../state/dialogs
import ../state/store
import ../wording
import ./fields { FormEnd, LengthField }

pub view SessionForm(suggested: Placement) {
  var draft = SessionDraft.from(suggested.span)

  fn save() {
    dialogs.submit(() => commands.place(Placement { ..suggested, span: @draft.read(clock.now) }))
  }

  assignment = store.planner.assignments.get(suggested.assignment) else return

  <form on.submit={save()}>
    <hgroup>
      <h2 id="dialog-title">"A session of {assignment.title}"</h2>
      <p>"It's due {wording.moment(assignment.due, clock.today)}."</p>
    </hgroup>
    <div class="pair">
      <label>"Date" <input type="date" value={edit @draft.date}/></label>
      <label>"Start" <input type="time" value={edit @draft.start}/></label>
      <LengthField label="Length" length={edit @draft.length}/>
    </div>
    <FormEnd></FormEnd>
  </form>
}
