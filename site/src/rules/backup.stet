// Reading a backup, which may have been edited by hand.
part of planner

// No honest use comes near this many ids, and it leaves far more than that to come.
const most_ids_used = 1 << 48

// Returns the planner in a backup, or none if the text isn't one.
pub fn Planner.from_backup(text: Str, now: Minute) -> Planner? {
  // The proofs about appointments and about panics rely on these.
  claim if result is some(restored) { restored.is_clear_from(now) }
  claim if result is some(restored) { restored.next_id <= most_ids_used }

  json.try_decode<Planner>(text)
}
