// The planner, which is saved in the browser, and its history for Undo.
import json { Json }
import storage
import extra/undo { History }
import ../rules/example { example }
import ../rules/outlook
import ../rules/planner { Planner }
import ../rules/spans { Minute }
import ./clock

pub data Saved is Json { planner: Planner, is_example: Bool = false }

// The example is made once, so that it doesn't shift as the minutes pass.
var first_visit = Saved { planner: example(clock.now), is_example: true }
var history = History<Saved>.new(max_steps: 100)

// After another tab's change, Undo would erase that tab's work.
live slot = storage.slot("planner", @first_visit, on.outside_change: @history.clear())

pub live planner = @slot.value.planner
pub live outlooks = outlook.outlooks(@planner, clock.now)
pub live is_example = @slot.value.is_example
pub live is_unreadable = @slot.is_unreadable
pub live can_undo = @history.can_undo()
pub live can_redo = @history.can_redo()

// Makes a change, which is given the present minute, as one step that can be undone.
pub fn change<E>(make: pure fn(edit Planner, Minute) fails E) fails E {
  now = clock.now
  before = @slot.change(saved => {
    unchanged = copy saved
    make(edit saved.planner, now)
    unchanged
  })

  if before != @slot.value { @history.record(before) }
}

pub fn replace_with(replacement: Planner) {
  @history.record(@slot.value)
  @slot.set(Saved { planner: replacement })
}

pub fn undo() {
  @slot.read_again()
  var saved = copy @slot.value
  if @history.undo(edit saved) { @slot.set(saved) }
}

pub fn redo() {
  @slot.read_again()
  var saved = copy @slot.value
  if @history.redo(edit saved) { @slot.set(saved) }
}
