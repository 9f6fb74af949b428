// Reading a backup, which may have been edited by hand.
part of planner

// No honest use comes near this many ids, and it leaves far more than that to come.
const most_ids_used = 1 << 48

// `planner` is what was `written`, less any planned time that its timetable has no place for.
pub data Backup { written: Planner, planner: Planner }

// Returns none if the text isn't a backup.
pub fn Backup.read(text: Str, now: Minute) -> Backup? {
  // The proofs about appointments and about panics rely on these.
  claim if result is some(it) { it.planner.has_adapted_to_timetable(it.written, now) }
  claim if result is some(it) { it.planner.next_id <= most_ids_used }
  claim if result is some(it) { it.planner.keeps_the_past_of(it.written, now) }

  written = try json.try_decode<Planner>(text)
  var planner = copy written
  planner.set_timetable(written.timetable, now)
  if planner.next_id > most_ids_used { return none }
  Backup { written, planner }
}
