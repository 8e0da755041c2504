// Finds where and when two canoes can meet.
import ./appointments { Appointment }
import ./clock { Turn }
import ./fleet { Fleet }
import ./lake

// Whether it's in still water, both canoes can keep it along with their earlier appointments, and
// each has `spare` turns before it has to set off.
pub spec fn suits(fleet: Fleet, host: Str, guest: Str, spare: Turn, meeting: Appointment) -> Bool {
  fleet.can_meet(host, guest, meeting)
    and lake.terrain(meeting.square) is :still
    and fleet.now + spare + fleet.hulls[host].turns_to(meeting.square) <= meeting.start
    and fleet.now + spare + fleet.hulls[guest].turns_to(meeting.square) <= meeting.start
}

// The soonest meeting that suits both and starts no earlier than `earliest`, and of those the one
// with the least paddling.
pub fn find(fleet: Fleet, host: Str, guest: Str, earliest: Turn, spare: Turn) -> Appointment? {
  claim if result is some(found) {
    suits(fleet, host, guest, spare, found) and found.start >= earliest
  }

  // If any meeting would suit, then one is found that's no later.
  claim every other: Appointment {
    if other.start >= earliest and suits(fleet, host, guest, spare, other) {
      result is some(found) and found.start <= other.start
    }
  }

  for start in earliest..=appointments.latest_start {
    if best_at(fleet, host, guest, start, spare) is some(found) { return found }
  }

  none
}

fn best_at(fleet: Fleet, host: Str, guest: Str, start: Turn, spare: Turn) -> Appointment? {
  claim if result is some(found) {
    suits(fleet, host, guest, spare, found) and found.start == start
  }

  claim if result is none {
    every other: Appointment {
      other.start != start or not suits(fleet, host, guest, spare, other)
    }
  }

  var best: Appointment? = none, least_paddling = Int.max_value()
  for square in 0..lake.square_count {
    invariant if best is none {
      least_paddling == Int.max_value() and every other: Appointment {
        if other.start == start and other.square < square {
          not suits(fleet, host, guest, spare, other)
        }
      }
    }

    if lake.terrain(square) is not :still { continue }
    host_turns = fleet.hulls[host].turns_to(square)
    guest_turns = fleet.hulls[guest].turns_to(square)
    if fleet.now + spare + max(host_turns, guest_turns) > start { continue }

    candidate = Appointment { square, start }
    if host_turns + guest_turns < least_paddling and fleet.can_meet(host, guest, candidate) {
      best = candidate
      least_paddling = host_turns + guest_turns
    }
  }

  best
}
