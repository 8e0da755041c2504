// Proposes, agrees and ends meetings. Two canoes have at most one between them at a time.
import ./appointments { Appointment }
import ./clock { Turn }
import ./news { News }
import ./refusal { Refusal }
import ./rendezvous
import ./town { Meeting, Town }

const max_open_proposals = 4

// A proposal is planned so that the guest has this many turns to answer.
const time_to_answer = 6

// A customer accepts at once.
pub fn propose(
  edit town: Town,
  edit news: News,
  host: Str,
  guest: Str,
  earliest: Turn,
) -> Appointment {
  if guest == host or town.find(guest).kind is :landing {
    fail Refusal("You can only meet another canoe. To visit a landing, `go` to it.")
  }

  if town.meetings.any(meeting => meeting.is_between(host, guest)) {
    fail Refusal("There's a meeting between you and {guest} already. See `look`.")
  }

  unanswered = town.meetings.count(meeting => meeting.host == host and meeting.stage is :proposed)
  if unanswered >= max_open_proposals {
    fail Refusal("You're waiting for {unanswered} answers already.")
  }

  is_customer = town.customers.has(guest)
  spare = if is_customer { 0 } else { time_to_answer }
  appointment = rendezvous.find(town.fleet, host, guest, earliest, spare) else fail Refusal(
    "There's no time left today when you and {guest} could both get to one place."
  )
  if town.customers.get(guest) is some(customer) and appointment.start > customer.leaves_at {
    fail Refusal("{guest} heads home at {clock.label(customer.leaves_at)}, before you could meet.")
  }

  town.meetings.push(Meeting { host, guest, appointment })
  news.tell(
    guest,
    "{host} asks to meet {appointment.label()}. Type `accept {host}` or `cancel {host}`.",
  )
  if is_customer { _ = accept(edit town, edit news, guest, host) }
  appointment
}

pub fn accept(edit town: Town, edit news: News, guest: Str, host: Str) -> Appointment {
  edit meeting = town.meetings.first_where(
    it => it.host == host and it.guest == guest and it.stage is :proposed
  ) else fail Refusal("You have no proposal from {host} to accept.")
  meeting.stage = :agreed
  appointment = meeting.appointment
  town.fleet.book(host, guest, appointment)
  news.tell(host, "{guest} agrees to meet {appointment.label()}.")
  town.drop_stale_proposals(edit news)
  appointment
}

// Declines or withdraws a proposal, calls off a meeting, or leaves one that has begun.
pub fn cancel(edit town: Town, edit news: News, name: Str, other: Str) {
  meeting = town.meetings.first_where(it => it.is_between(name, other))
    else fail Refusal("You have no meeting with {other}.")
  call_off(edit town, edit news, name, meeting)
}

pub fn call_off(edit town: Town, edit news: News, name: Str, take meeting: Meeting) {
  claim if (old town).can_keep_proposals() { town.can_keep_proposals() }

  other = meeting.partner_of(name)
  town.meetings.retain(it => it != meeting)
  if meeting.stage is not :proposed {
    for party in meeting.parties() { town.fleet.release(party, meeting.appointment) }
  }

  if meeting.stage is :traded or meeting.has_begun(town.fleet.now) {
    conclude(edit news, meeting)
  } else {
    news.add_miss([Text(other)], "{name} called off meeting {other}.")
  }
}

pub fn leave_current(edit town: Town, edit news: News, name: Str) {
  for meeting in town.meetings_of(name) {
    if meeting.has_begun(town.fleet.now) { call_off(edit town, edit news, name, meeting) }
  }
}

fn conclude(edit news: News, meeting: Meeting) {
  if meeting.stage is :traded {
    for party in meeting.parties() {
      news.tell(party, "Your meeting with {meeting.partner_of(party)} is over.")
    }
  } else {
    news.add_miss(
      meeting.parties(),
      "{meeting.host} met {meeting.guest}, but nothing changed hands.",
    )
  }
}

// Notes which meetings this turn's trades belong to, and ends those whose time is up.
pub fn review(edit town: Town, edit news: News) {
  now = town.fleet.now
  pairs = Set.of(news.trades.map(trade => (trade.sale.seller, trade.sale.buyer)))
  for edit meeting in town.meetings {
    if meeting.stage is :proposed { continue }
    if pairs.has((meeting.host, meeting.guest)) or pairs.has((meeting.guest, meeting.host)) {
      meeting.stage = :traded
    }

    if meeting.appointment.end() == now { conclude(edit news, meeting) }
  }

  town.meetings.retain(meeting => meeting.appointment.end() > now)
}
