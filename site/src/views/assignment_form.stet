// Adding or editing an assignment.
import ../rules/drafts { AssignmentDraft }
import ../rules/work { Assignment, Color }
import ../state/commands
import ../state/clock
import ../state/dialogs
import ../state/store
import ./fields { FormEnd, LengthField }

pub view AssignmentForm(id: Int?) {
  var draft = first_draft(id)

  fn save() {
    dialogs.submit(() => commands.save_assignment(id, @draft.read(clock.now, saved(id)?.due)))
  }

  <form on.submit={save()}>
    <h2 id="dialog-title">
      if id is none { "New assignment" } else { "Edit assignment" }
    </h2>
    <label>"Title" <input autofocus maxlength="80" value={edit @draft.title}/></label>
    <div class="pair">
      <LengthField label="Estimate" length={edit @draft.estimate}/>
      <LengthField label="Shortest useful sitting" length={edit @draft.shortest_sitting}/>
      <label>"Due on" <input type="date" value={edit @draft.due_date}/></label>
      <label>"Due at" <input type="time" value={edit @draft.due_time}/></label>
      <LengthField label="Done off the calendar" length={edit @draft.credited}/>
      <ColorField color={edit @draft.color}/>
    </div>
    <FormEnd>
      if id is some(existing) {
        <button
          type="button"
          class="ghost apart"
          on.click={dialogs.submit(() => commands.remove_assignment(existing))}
        >
          "Delete"
        </button>
      }
    </FormEnd>
  </form>
}

fn saved(id: Int?) -> Assignment? { store.planner.assignments.get(try id) }

fn first_draft(id: Int?) -> AssignmentDraft {
  AssignmentDraft.from(
    saved(id) else return AssignmentDraft(store.planner.assignments.values(), clock.today)
  )
}

view ColorField(edit color: Color) {
  <fieldset>
    <legend>"Color"</legend>
    <div class="swatches">
      for choice in Color.all {
        <input
          type="radio"
          name="color"
          aria-label={choice.name}
          data-color={choice}
          checked={@color == choice}
          on.change={@color = choice}
        />
      }
    </div>
  </fieldset>
}
