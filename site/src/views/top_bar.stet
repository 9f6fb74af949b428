// The page's title, and the commands that act on the whole planner.
import icons { Icon }
import widgets/dialog
import widgets/menus { Menu, MenuItem }
import ../state/clock
import ../state/commands
import ../state/dialogs
import ../state/store

pub view TopBar() {
  <header class="top">
    <h1><img src="/icon.svg" alt="" width="26" height="26"/>"Tasks Into Free Hours"</h1>
    if store.is_example { <ExampleNote/> }
    <div class="tools">
      <UndoButtons/>
      <MoreMenu/>
      <TimetableButtons/>
      <button
        class="primary"
        data-tip="Pencil in the unplanned work, soonest deadline first"
        on.click={commands.fill()}
      >
        <Icon name={icons.wand_sparkles}/>"Fill the rest"
      </button>
    </div>
  </header>
}

view ExampleNote() {
  <p class="note">
    if store.is_unreadable { <b role="alert">"Your saved planner couldn't be read. "</b> }
    <span>"This week is an example. "</span>
    <button class="link" on.click={ask_to_start_afresh()}>"Start my own"</button>
  </p>
}

view UndoButtons() {
  <button
    class="ghost icon"
    aria-label="Undo"
    data-tip="Undo"
    disabled={not store.can_undo}
    on.click={store.undo()}
  >
    <Icon name={icons.undo_2}/>
  </button>
  <button
    class="ghost icon"
    aria-label="Redo"
    data-tip="Redo"
    disabled={not store.can_redo}
    on.click={store.redo()}
  >
    <Icon name={icons.redo_2}/>
  </button>
}

view TimetableButtons() {
  <button class="ghost" aria-label="Study hours" on.click={dialogs.open(:study_hours)}>
    <Icon name={icons.clock}/><span class="wide-only">"Study hours"</span>
  </button>
  <button
    class="ghost"
    aria-label="Add appointment"
    on.click={dialogs.open(:appointment(none, clock.now.ceil_div(60) * 60))}
  >
    <Icon name={icons.calendar_plus}/><span class="wide-only">"Add appointment"</span>
  </button>
}

view MoreMenu() {
  <Menu class="ghost icon" aria-label="More">
    view label() { <Icon name={icons.ellipsis}/> }
    <MenuItem on.click={commands.erase_penciled_sessions()}>"Erase penciled sessions"</MenuItem>
    <MenuItem on.click={dialogs.open(:files)}>"Export and backup"</MenuItem>
    <MenuItem on.click={ask_to_start_afresh()}>"Start afresh"</MenuItem>
    <MenuItem on.click={dialogs.open(:help)}>"Help and shortcuts"</MenuItem>
  </Menu>
}

action ask_to_start_afresh() {
  skip if running

  detail =
    "This clears every assignment, session and appointment, and resets your study hours and limits."
  if await dialog.confirm(
    "Start with an empty week?",
    detail: detail,
    accept: "Clear it all",
    is_destructive: true,
  ) {
    commands.start_afresh()
  }
}
