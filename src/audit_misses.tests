// Works out the missed connections that each command and turn has to report.
import ./audit_trades { baskets_gained }
import ./clock
import ./fleet { Fleet }
import ./news { Trade }
import ./offers { Offer }
import ./town { Meeting, Town }

// ## Meetings

// `have_traded` has each host and guest who have done so since agreeing to meet.
pub data MeetingLog { have_traded: Set<(Text, Text)> = Set() }

fn ended_meetings(before: Town, after: Town) -> List<Meeting> {
  before.meetings.filter(
    meeting => not after.meetings.any(kept => kept == Meeting { ..meeting, stage: kept.stage })
  )
}

// How an agreed meeting that has ended is reported, if it's a missed connection.
fn MeetingLog.close(edit self, meeting: Meeting, ended_by: Str, now: Int) -> Text? {
  if @have_traded.swap_remove((meeting.host, meeting.guest)) { return none }
  if now < meeting.appointment.start {
    return "{ended_by} called off meeting {meeting.partner_of(ended_by)}."
  }

  "{meeting.host} met {meeting.guest}, but nothing changed hands."
}

// A proposal may lapse only if it was out of reach in one of these fleets.
fn lapse(meeting: Meeting, fleets: [Fleet]) -> Text {
  expect fleets.any(fleet => not fleet.can_meet(meeting.host, meeting.guest, meeting.appointment))
  "{meeting.host}'s proposal to meet {meeting.guest} lapsed."
}

// The missed connections that come of the meetings that a command ended.
pub fn MeetingLog.follow_command(
  edit self,
  before: Town,
  after: Town,
  name: Str,
  command: Str,
) -> List<Text> {
  var misses = List<Text>()
  for meeting in ended_meetings(before, after) {
    other = meeting.partner_of(name)
    is_called_off = meeting.parties().has(name)
      and (command == "cancel {other}"
        or (command.starts_with("go ") and meeting.has_begun(after.fleet.now)))
    if meeting.stage is not :proposed {
      expect is_called_off
      if @close(meeting, name, after.fleet.now) is some(miss) { misses.push(miss) }
    } else if is_called_off {
      misses.push("{name} called off meeting {other}.")
    } else {
      misses.push(lapse(meeting, [after.fleet]))
    }
  }

  misses
}

// The same for a turn.
pub fn MeetingLog.follow_turn(
  edit self,
  before: Town,
  opening: Town,
  after: Town,
  trades: [Trade],
) -> List<Text> {
  for meeting in before.meetings {
    if meeting.stage is not :proposed
        and trades.any(trade => meeting.parties().all(name => baskets_gained(trade, name) != 0)) {
      @have_traded.add((meeting.host, meeting.guest))
    }
  }

  var misses = List<Text>()
  for meeting in ended_meetings(before, after) {
    if meeting.stage is :proposed {
      misses.push(lapse(meeting, [opening.fleet, after.fleet]))
      continue
    }

    is_served = before.customers.has(meeting.guest)
      and before.offers.all(offer => offer.owner != meeting.guest)
    expect is_served or after.fleet.now == meeting.appointment.start + 6
    if @close(meeting, meeting.guest, after.fleet.now) is some(miss) { misses.push(miss) }
  }

  misses
}

// ## Offers

// An offer that trading left open stands until dusk, or until someone it names leaves.
pub fn follow_offers(open: [Offer], after: Town) -> List<Text> {
  var standing = List<Offer>(), misses = List<Text>()
  for offer in open {
    are_afloat =
      after.fleet.hulls.has(offer.owner) and after.fleet.hulls.has(offer.partner else offer.owner)
    if are_afloat and after.fleet.now < clock.dusk {
      standing.push(Offer { ..offer, was_warned: false })
    } else if offer.partner is not none {
      misses.push("{offer.owner} never got to {offer.terms()}.")
    } else if offer.side is :buy {
      misses.push("{offer.owner} went without {offer.good.counted(offer.baskets)}.")
    }
  }

  expect after.offers.map(offer => Offer { ..offer, was_warned: false }) == standing
  misses
}
