// A hull is anything that a basket can be set down on, which is a canoe or a landing.
import ./appointments { Appointment }
import ./canoes { Load, Model }
import ./clock { Turn }
import ./goods { Cargo, Cowries, Good }
import ./lake { Square }
import ./routes { Pace }

pub type Kind = trader | customer | landing

pub data Hull {
  kind: Kind,
  square: Square,
  cargo: Cargo = Cargo {},
  cowries: Cowries = 0,
  diary: List<Appointment> = [],  // Those that haven't ended, earliest first.
  model: Model = :dugout,         // A customer's canoe paddles as a dugout does.
} where kind is :trader or model is :dugout

pub fn Hull.max_kilos(self) -> Int {
  match @kind {
    :trader => @model.full_load().max_kilos
    :customer => 75
    :landing => 4_000
  }
}

pub fn Hull.is_overloaded(self) -> Bool { @cargo.kilos() > @max_kilos() }

pub fn Hull.has_room_for(self, good: Good) -> Bool { @cargo.kilos() + good.kilos <= @max_kilos() }

pub fn Hull.touches(self, other: Hull) -> Bool { lake.touches(@square, other.square) }

pub fn Hull.load(self) -> Load { @model.load_with(@cargo.kilos()) }

pub fn Hull.pace(self) -> Pace {
  claim result.strokes == strokes_with(@model, @cargo.kilos())

  @load().pace
}

spec fn strokes_with(model: Model, kilos: Int) -> Int {
  match model {
    :dugout => if kilos <= 30 { 6 } else if kilos <= 70 { 4 } else { 3 }
    :skiff => if kilos <= 30 { 8 } else { 6 }
    :barge => if kilos <= 150 { 4 } else { 3 }
    :pirogue => if kilos <= 60 { 8 } else if kilos <= 120 { 6 } else { 4 }
  }
}

// Whether one turn could take the canoe there, with its present load. That covers drifting too,
// since even a heavy canoe can reach any water beside it.
pub spec fn Hull.can_move_to(self, square: Square) -> Bool {
  routes.can_paddle(@square, square, strokes_with(@model, @cargo.kilos()))
}

pub fn Hull.turns_to(self, goal: Square) -> Int { routes.turns(@pace(), @square, goal) }

// ## Appointments

// Whether the canoe can reach its next appointment with its present load, and each later one from
// there.
pub fn Hull.is_on_time(self, now: Turn) -> Bool {
  if @diary.is_empty() { return true }
  now < @diary[0].end()
    and @diary[0].is_reachable(@square, now, @pace())
    and every later in 0..@diary.size {
      every earlier in 0..later { @diary[later].can_follow(@diary[earlier], @model) }
    }
}

pub fn Hull.is_at_meeting(self, now: Turn) -> Bool {
  @diary.first() is some(next) and next.start <= now
}

pub fn Hull.first_out_of_reach(self, now: Turn) -> Appointment {
  require not @is_on_time(now)

  for position, booked in @diary {
    so_far = Hull { ..self, diary: copy @diary[..position + 1] }
    if not so_far.is_on_time(now) { return booked }
  }

  panic("the whole diary is out of reach")
}

// Whether the canoe could keep this appointment, and still keep those that it has.
pub fn Hull.can_fit(self, now: Turn, wanted: Appointment) -> Bool {
  now < wanted.start
    and wanted.is_reachable(@square, now, @pace())
    and @diary.all(booked => wanted.can_follow(booked, @model) or booked.can_follow(wanted, @model))
}

pub fn Hull.book(edit self, now: Turn, wanted: Appointment) {
  require @is_on_time(now), @can_fit(now, wanted)
  claim @is_on_time(now)
  claim self == Hull { ..old self, diary: @diary }
  claim @diary.has(wanted) and every booked in old @diary { @diary.has(booked) }

  position = @diary.find_where(booked => booked.start > wanted.start) else @diary.size
  @diary.insert(position, wanted)
}

// This is `wish`, unless that would make the canoe late. Then it heads for its appointment.
pub fn Hull.square_after_turn(self, now: Turn, wish: Square) -> Square {
  require now < clock.dusk

  next = @diary.first() else return wish
  if next.is_reachable(wish, now + 1, @pace()) { return wish }
  routes.toward(@pace(), @square, next.square)
}

// The appointment that the canoe has to set off for in this turn, in place of following `wish`. One
// that has begun isn't a summons, since it only holds the canoe where it is.
pub fn Hull.summons(self, now: Turn, wish: Square) -> Appointment? {
  next = try @diary.first()
  if now < next.start and @square_after_turn(now, wish) != wish { next } else { none }
}

pub fn Hull.take_turn(edit self, now: Turn, wish: Square) {
  require now < clock.dusk, @is_on_time(now)
  proved require @can_move_to(wish)
  claim (old self).can_move_to(@square)
  claim if (old @diary).is_empty() { @square == wish }
  claim @square == (old self).square_after_turn(now, wish)
  claim @is_on_time(now + 1)
  claim self == Hull { ..old self, square: @square, diary: @diary }
  claim every booked in old @diary { @diary.has(booked) or booked.end() == now + 1 }

  @square = @square_after_turn(now, wish)
  if @diary.first() is some(next) and next.end() == now + 1 { _ = @diary.remove(0) }
}
