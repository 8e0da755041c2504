// The whole game as one plain value. The modules that change it use no ports.
import ./appointments { Appointment }
import ./clock { Turn }
import ./fleet { Fleet }
import ./hulls { Hull }
import ./lake { Landing, Square }
import ./news { News }
import ./offers { Offer }
import ./refusal { Refusal }

pub type Helm = paddling(Square) | tied(Text)

// Once a meeting is agreed, its appointment is in both canoes' diaries.
pub type Stage = proposed | agreed | traded
pub data Meeting { host: Text, guest: Text, appointment: Appointment, stage: Stage = :proposed }

pub fn Meeting.parties(self) -> List<Text> { [@host, @guest] }

pub fn Meeting.partner_of(self, name: Str) -> Text {
  if name == @host { @guest } else { @host }
}

pub fn Meeting.is_between(self, a: Str, b: Str) -> Bool {
  (@host == a and @guest == b) or (@host == b and @guest == a)
}

pub fn Meeting.has_begun(self, now: Turn) -> Bool {
  @stage is not :proposed and @appointment.start <= now
}

pub data Customer { home: Landing, leaves_at: Turn }

pub data Town {
  day: Int = 0,
  fleet: Fleet = Fleet(),
  helms: Map<Text, Helm> = Map(),  // A canoe that isn't here is resting.
  offers: List<Offer> = [],        // Oldest first.
  meetings: List<Meeting> = [],
  customers: Map<Text, Customer> = Map(),
}

// Looks up a name that a player typed.
pub fn Town.find(self, name: Str) -> Hull {
  @fleet.hulls.get(name) else fail Refusal("There's nobody called {name} on the lake.")
}

pub fn Town.is_trader(self, name: Str) -> Bool { @fleet.hulls.get(name)?.kind == :trader }

pub fn Town.traders(self) -> List<Text> { @fleet.hulls.keys().filter(name => @is_trader(name)) }

pub spec fn Town.course_of(self, name: Text) -> Square? {
  if @helms.get(name) is some(:paddling(goal)) { goal } else { none }
}

pub spec fn Town.rope_of(self, name: Text) -> Text? {
  if @helms.get(name) is some(:tied(other)) { other } else { none }
}

// Earliest first.
pub fn Town.meetings_of(self, name: Str) -> List<Meeting> {
  own = @meetings.filter(meeting => meeting.host == name or meeting.guest == name)
  own.sorted_by(meeting => meeting.appointment.start)
}

// Whether both parties could keep each proposal, along with their earlier appointments.
pub spec fn Town.can_keep_proposals(self) -> Bool {
  every meeting in @meetings {
    if meeting.stage is :proposed {
      @fleet.can_meet(meeting.host, meeting.guest, meeting.appointment)
    }
  }
}

fn is_stale(fleet: Fleet, meeting: Meeting) -> Bool {
  meeting.stage is :proposed
    and not fleet.can_meet(meeting.host, meeting.guest, meeting.appointment)
}

pub fn Town.has_stale_proposal(self) -> Bool { @meetings.any(meeting => is_stale(@fleet, meeting)) }

// A proposal binds nobody, so any change to the fleet may put it out of reach.
pub fn Town.drop_stale_proposals(edit self, edit news: News) {
  claim @can_keep_proposals()

  for meeting in @meetings.filter(it => is_stale(@fleet, it)) {
    news.add_miss(meeting.parties(), "{meeting.host}'s proposal to meet {meeting.guest} lapsed.")
  }

  @meetings.retain(meeting => not is_stale(@fleet, meeting))
}

// A bargain that's left unfinished is a missed connection, and so is a buyer whom nobody served.
pub fn Town.expire_offers(edit self, edit news: News, has_expired: fn(Offer) -> Bool) {
  for offer in @offers.filter(has_expired) {
    if offer.partner is some(partner) {
      news.add_miss([offer.owner, partner], "{offer.owner} never got to {offer.terms()}.")
    } else if offer.side is :buy {
      news.add_miss(
        [offer.owner],
        "{offer.owner} went without {offer.good.counted(offer.baskets)}.",
      )
    }
  }

  @offers.retain(offer => not has_expired(offer))
}

// Takes a hull off the lake, along with everything that refers to it.
pub fn Town.haul_out(edit self, edit news: News, name: Str) -> Hull {
  hull = @fleet.hulls[name]
  @fleet.haul_out(name)
  @customers.swap_remove(name)
  @helms.retain((owner, helm) => owner != name and helm != :tied(name))
  @expire_offers(edit news, offer => offer.owner == name or offer.partner == name)
  @drop_stale_proposals(edit news)
  hull
}
