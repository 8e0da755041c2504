// Finds where and when two canoes can meet.
import ./appointments { Appointment }
import ./clock { Turn }
import ./fleet { Fleet }
import ./lake

// The soonest meeting that starts no earlier than `earliest`, and of those the one with the least
// paddling. It's in still water, and leaves each canoe `spare` turns before it has to set off.
pub fn find(fleet: Fleet, host: Str, guest: Str, earliest: Turn, spare: Turn) -> Appointment? {
  // Both can reach it, and still keep their earlier appointments.
  claim if result is some(found) {
    fleet.can_meet(host, guest, found) and found.start >= earliest
  }

  for start in earliest..=appointments.latest_start {
    if best_at(fleet, host, guest, start, spare) is some(found) { return found }
  }

  none
}

fn best_at(fleet: Fleet, host: Str, guest: Str, start: Turn, spare: Turn) -> Appointment? {
  claim if result is some(found) { fleet.can_meet(host, guest, found) and found.start == start }

  var best: Appointment? = none, least_paddling = Int.max_value()
  for square in 0..lake.square_count {
    if lake.terrain(square) is not :still { continue }
    host_turns = fleet.hulls[host].turns_to(square)
    guest_turns = fleet.hulls[guest].turns_to(square)
    if fleet.now + spare + max(host_turns, guest_turns) > start { continue }

    candidate = Appointment { square, start }
    if host_turns + guest_turns < least_paddling and fleet.can_meet(host, guest, candidate) {
      best = candidate
      least_paddling = host_turns + guest_turns
    }
  }

  best
}
