// The changes that the student can ask for, and what she's told about each.
import widgets/toasts
import ../rules/planner { Planner }
import ../wording
import ./store

pub fn fill() {
  before = copy store.planner
  store.change((it, now) => {
    var filled = copy it
    filled.fill(now)

    // Filling gives its sessions new ids, which alone isn't worth a step of Undo.
    if not filled.has_same_sessions(it) { it = filled }
  })

  left = store.planner.total_unplanned()
  if left > 0 {
    toasts.show("Penciled in all that fits. There's no room for {wording.length(left)}.")
  } else if store.planner == before {
    toasts.show("There's nothing left to plan.")
  } else {
    toasts.show("Everything has a place before its deadline.", kind: :success)
  }
}

pub fn clear_tentative() { store.change((it, now) => it.clear_tentative(now)) }

pub fn start_afresh() { store.replace_with(Planner()) }
